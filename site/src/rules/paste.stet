// Finds the policies in whatever was pasted: a bare policy, a response's headers, HTML with a meta
// tag, JSON, or lines of an nginx, Apache or Caddy config.
import ./names
import ./paste/asides
import ./paste/config
import ./paste/excerpt { Excerpt }
import ./paste/headers { Header, Line }
import ./paste/json_headers
import ./paste/markup { Page }
import ./paste/mentions { find_header }
import ./paste/roles { has_json, is_break }
import ./paste/skipped { Skipped }
import ./policy { Delivery, Policy }
import ./quoting { quotes }

// `skipped` has the lines that belong to no policy. With `has_variable`, one of them sends a
// policy that's in a variable. With `has_override`, a later line of Apache's may undo a policy.
// With `has_ignored_tag`, a policy's tag is where a browser doesn't obey it.
pub data Paste {
  policies: List<Policy> = [],
  skipped: List<Text> = [],
  has_variable: Bool = false,
  has_override: Bool = false,
  has_ignored_tag: Bool = false,
}

// A link has none of the skipped lines, so it says these in their place.
pub const override_note = "# A later Header line of the config may replace or change a policy."
pub const ignored_tag_note = "# The page also has a policy in a tag that a browser ignores."

pub fn read_paste(text: Str) -> Paste {
  var scan = Scan { lines: Lines(text), found: noted_in(text.lines()) }
  while scan.lines.begin(scan.is_in_response) is some(line) { scan.read_item(line) }

  Scan { lines, found, .. } = take scan
  Paste { ..found, skipped: lines.skipped.into_list() }
}

fn noted_in(lines: [Str]) -> Paste {
  Paste { has_override: lines.has(override_note), has_ignored_tag: lines.has(ignored_tag_note) }
}

// What's known partway through a paste.
type Scan {
  lines: Lines,
  found: Paste,
  page: Page = Page(),
  is_in_response: Bool = false,
  first_sent: Size? = none,           // Where the policies from responses begin.
  configured: Set<Delivery> = Set(),  // The headers that Apache's lines have given a policy.
}

// An item stays listed as skipped unless it's read here.
fn Scan.read_item(edit self, line: Line) {
  command = config.read_header_command(line.text)
  if command is some(later) and later.overrides and @configured.has(later.delivery) {
    @found.has_override = true
  }

  match roles.role_of(line, @page) {
    :json => @read_json(line)
    :markup | :page_text => @read_markup(line)
    :status => @begin_response(line)
    :policy_header => @read_policy_header(line, is_apache: command is not none)
    :bare_policy => @read_bare_policy(line)
    :other_header => @lines.take_other_header(line)
    :mention | :command => @lines.take_command(line.text)
    :aside | :blank | :stray => {}
  }
}

// JSON with no policy in it stays listed as the lines that it was.
fn Scan.read_json(edit self, line: Line) {
  var excerpts = @lines.take_json(line)
  if excerpts.all(excerpt => excerpt.policy is none) { return }
  for edit excerpt in excerpts {
    if excerpt.policy is some((_, value)) and config.is_variable(value) {
      @found.has_variable = true
      excerpt.policy = none
    }
  }

  @add_excerpts(excerpts)
}

fn Scan.read_markup(edit self, line: Line) {
  @add_excerpts(@lines.take_markup(line, edit @page))
  if @page.has_ignored_tag { @found.has_ignored_tag = true }
}

// curl -L prints each redirect's headers too, but only the last response's policies apply.
fn Scan.begin_response(edit self, status: Line) {
  start = @first_sent else @found.policies.size
  @lines.skipped.unlist_item()
  for earlier in @found.policies[start..] { @lines.skipped.add(earlier.text()) }

  @lines.skipped.add(status.text)
  @found.policies.truncate(start)
  @found.has_variable = false
  @page = Page()
  @first_sent = start
  @is_in_response = true
}

fn Scan.read_policy_header(edit self, line: Line, is_apache: Bool = false) {
  (delivery, start) = find_header(line.text) else panic("that's the line's role")
  if line.header is not none { @begin_sent_policies() }
  if @is_in_response and line.header is some(sent) {
    return @add_item(@lines.take_sent_value(line, sent), delivery)
  }

  written = @lines.take_header_value(line, start)
  if config.is_variable(written) {
    @found.has_variable = true
    return
  }

  @lines.skipped.add_prefix(mentions.before_header(line.text))
  count = @found.policies.size
  @add_item(written, delivery)
  if is_apache and @found.policies.size > count { @configured.add(delivery) }
}

fn Scan.read_bare_policy(edit self, line: Line) {
  is_among_headers = line.layout != :no_headers
  if is_among_headers { @begin_sent_policies() }
  @add_item(unquoted(@lines.take_paragraph(line, line.text, is_among_headers)), Delivery {})
}

// A paste may lack its first response's status line.
fn Scan.begin_sent_policies(edit self) {
  if @first_sent is none { @first_sent = @found.policies.size }
}

fn Scan.add_item(edit self, value: Str, delivery: Delivery) {
  @lines.skipped.unlist_item()
  @found.add(value, delivery)
}

fn Scan.add_excerpts(edit self, excerpts: [Excerpt]) {
  @lines.skipped.unlist_item()
  for excerpt in excerpts {
    if excerpt.policy is some((delivery, value)) {
      @found.add(value, delivery)
    } else {
      @lines.skipped.add(excerpt.text)
    }
  }
}

// A comma separates two policies, since that's how HTTP joins headers that share a name.
fn Paste.add(edit self, value: Str, delivery: Delivery) {
  for text in value.split(',') {
    found = policy.read_policy(text, delivery: delivery)
    if not found.directives.is_empty() { @policies.push(found) }
  }
}

// `unread` has the lines that are still to be read, with the next one last. Markup is read from
// `source`, where `starts` has the place of each line. Looking for the end of JSON has already
// failed on all but `unsearched` lines.
type Lines {
  source: Text,
  starts: List<Size>,
  unread: List<Line>,
  unsearched: Size,
  skipped: Skipped = Skipped(),
}

fn Lines.new(text: Str) -> Lines {
  var lines = headers.read_lines(text)
  json_headers.mark_beginnings(edit lines)
  var source = "", starts = List<Size>()
  for line in lines {
    if not starts.is_empty() { source += "\n" }
    starts.push(source.size)
    source += line.text
  }

  // A paste often misses the end of its last tag.
  Lines { source: "{source}>", starts, unread: lines.reversed(), unsearched: lines.size }
}

fn Lines.begin(edit self, is_in_response: Bool) -> Line? {
  @skipped.begin_item()
  var line = try @next()
  if line.is_aside() or line.begins_json or line.is_status() or line.is_other_header() {
    return line
  }

  if @behind_prefix(line) is some(found) { return found }
  if not headers.is_named_in(line.text) or markup.begins_on(line) {
    return if line.is_part { Line { ..line, aside: :leftover } } else { line }
  }

  // What a server sent is never cut, and nor is a value that doesn't begin with a directive.
  if line.layout != :no_headers
      and line.header is some(own)
      and (is_in_response or not names.starts_with_directive(own.value)) {
    return line
  }

  parts = mentions.parts_of(line.text)
  if parts.size > 1 {
    @unread.append(parts[1..].reversed())
    line = Line { ..line, text: parts[0].text, is_part: true }
    @skipped.unlist_item()
    @skipped.add(line.text)
  }

  // A log's prefix may have the shape of a header.
  if line.layout == :no_headers and find_header(line.text) is not none { line.header = none }

  // A part is never a bare policy, since the other headers on its line may have cookies.
  if line.is_part and not begins_policy_header(line.text) { line.aside = :leftover }
  line
}

fn begins_policy_header(part: Str) -> Bool {
  (_, written) = find_header(part) else return false
  value = written.trim_start_chars(quotes)
  value.is_empty() or names.has_directive(value) or config.is_variable(value)
}

// Gives the JSON that's behind a log's prefix, or an aside if that's cut short. What's closed and
// can't be read is likely to be code.
fn Lines.behind_prefix(edit self, line: Line) -> Line? {
  start = (try json_headers.find_span(line.text)).start
  if not could_be_prefix(line.text[..start]) { return none }
  text = line.text[start..]

  // A block of code or config opens with a brace too.
  if not text.has('"') and @unread.last()?.text.get(0) is not some('"' | '{' | '[' | '/') {
    return none
  }

  var reader = json_headers.Reader(text), left = @unread.size
  while 0 < left <= @unsearched and reader.goes_on_to(@unread[left - 1]) {
    left -= 1
    if not @unread[left].is_comment() { reader.add(@unread[left].text) }
  }

  if reader.is_open() {
    @unsearched = min(@unsearched, left)
    return if headers.is_named_in(text) { Line { ..line, aside: :cut_json } } else { none }
  }

  if not reader.names_header() or reader.excerpts() is none { return none }
  @skipped.add_prefix(line.text[..start])
  Line { text, begins_json: true }
}

// JSON isn't a log's if it's in a tag, a comment, a variable or a command that sends no policy.
fn could_be_prefix(text: Str) -> Bool {
  // A syslog's <134> is no tag, and the #1234 of Ruby's process is no comment.
  var plain = Text(text)
  for digit in 0..10 {
    plain = plain.replace("<{digit}", "").replace("#{digit}", "")
  }

  not markup.begins_on(Line { text: plain })
    and not mentions.has_comment(" {plain}")
    and not config.sets_variable(plain)
    and not config.begins_command_that_sends_nothing(plain)
}

// Leaves the rest of a line to be read next, with each JSON in it as a part of its own.
fn Lines.put_back(edit self, text: Str) {
  @skipped.unlist_end(text)

  var parts = List<Line>(), start = 0
  while json_headers.find_span(text[start..]) is some(span) and span.end is some(size) {
    parts.push(mentions.part(text[start..start + size]))
    start += size
  }

  last = mentions.part(text[start..])
  if not last.text.is_empty() { parts.push(last) }
  @unread.append(parts.reversed())
}

fn Lines.pop(edit self) -> Line? {
  line = try @unread.pop()
  if line.is_aside() or not line.text.is_empty() { @skipped.add(line.text) }
  line
}

fn Lines.next(edit self) -> Line? { @next_if(_ => true) }

// Takes the next line that isn't a comment, if it's wanted.
fn Lines.next_if(edit self, is_wanted: fn(Line) -> Bool) -> Line? {
  while (try @unread.last()).is_comment() {
    comment = (try @unread.pop()).text
    if headers.is_named_in(comment) { @skipped.add_comment(comment) }
  }

  if is_wanted(try @unread.last()) { @pop() } else { none }
}

// A quote that's left open takes in any line, as far as the next aside.
fn Lines.next_in_quotes(edit self) -> Line? { @next_if(line => not line.is_aside()) }

// Joins lines on to `start` until `closer` turns up.
fn Lines.take_through(edit self, start: Str, closer: Str) -> Text {
  var text = Text(start), is_closed = start.contains(closer)
  while not is_closed and @next_in_quotes() is some(line) {
    text += " {line.text}"
    is_closed = line.text.contains(closer)
  }

  text
}

// Takes the markup that begins on the line that was just read.
fn Lines.take_markup(edit self, first: Line, edit page: Page) -> List<Excerpt> {
  (excerpts, later_lines) = page.read_excerpts(@source[@starts[@starts.size - @unread.size - 1]..])
  @unread.truncate(@unread.size - later_lines)
  if excerpts.is_empty() { [Excerpt { text: first.text }] } else { excerpts }
}

// Unless it's been found to be JSON, what begins partway through a line isn't followed past it.
fn Lines.take_json(edit self, first: Line) -> List<Excerpt> {
  var reader = json_headers.Reader(first.text)
  while first.begins_json and @next_if(line => reader.goes_on_to(line)) is some(line) {
    reader.add(line.text)
  }

  excerpts = reader.excerpts() else return []
  @skipped.add_prefix(first.text[..reader.start])
  rest = reader.rest_of_line()
  if rest.is_empty() { return excerpts }
  has_more = headers.is_named_in(rest) or json_headers.find_span(rest) is not none
  if not has_more or asides.is_prompt(rest) { return excerpts + [Excerpt { text: rest }] }

  @put_back(rest)
  excerpts
}

// Takes all of a header's lines, so that its value is never read as anything else.
fn Lines.take_other_header(edit self, first: Line) {
  if first.is_name_alone() and @is_at_value() { _ = @pop() }

  // These open a block of YAML, where a config may keep its policy.
  if first.header is some(header) and header.value is ">" | ">-" | "|" | "|-" { return }
  while @next_if(is_wrapped_value) is not none {}
}

fn is_wrapped_value(line: Line) -> Bool {
  line.header is none and not line.is_status() and not is_break(line)
}

// The line below a name is its value, unless the name was a heading or had an empty value. A wrong
// guess only matters if that line begins a response or a policy.
fn Lines.is_at_value(self) -> Bool {
  line = @unread.last() else return false
  if line.text.is_empty() { return false }
  if line.is_name_alone() { return line.is_other_header() or not @is_at_name() }
  if line.layout == :alternate_lines { return true }
  begins_policy = find_header(line.text) is some((_, value)) and names.has_directive(value)
  line.header is none and not line.is_status() and not begins_policy
}

// A value of one word looks like a name, so this counts back in pairs from where such lines end.
fn Lines.is_at_name(self) -> Bool {
  end = @unread.find_last_where(line => not line.is_name_alone()) else return @unread.size % 2 == 0
  ends_with_value = @unread[end].layout != :no_headers
  ((@unread.size - end) % 2 == 0) == ends_with_value
}

// A variable's value may begin on the line below, and any value may run on in quotes.
fn Lines.take_command(edit self, first: Str) {
  is_value_below = config.sets_variable(first) and first.words_n(3).size < 3
  text: Text = if is_value_below {
    @next_if(line => not is_break(line))?.text else ""
  } else {
    first
  }

  start = text.bytes.find_in(quotes) else return
  if not text[..start].has('#') { _ = @take_through(text[start + 1..], text[start..start + 1]) }
}

fn could_be_policy_value(line: Line) -> Bool {
  if line.is_aside() or has_json(line) { return false }
  if line.text.strip_prefix("'") is some(quoted) and names.has_directive(quoted) { return true }
  line.looks_like_policy() or config.is_variable(line.text)
}

// A browser takes a header's value as it comes, even with a config's quotes or variables in it.
fn Lines.take_sent_value(edit self, first: Line, sent: Header) -> Text {
  value = if sent.is_name_alone { @take_value_below() } else { sent.value }
  @take_paragraph(first, value, stops_at_headers: true)
}

fn Lines.take_value_below(edit self) -> Text { @next_if(could_be_policy_value)?.text else "" }

// `start` is what follows the header's name on the `first` line.
fn Lines.take_header_value(edit self, first: Line, start: Str) -> Text {
  value: Text = if start.is_empty() { @take_value_below() } else { start }

  // Nothing is wrapped in a config or a log, unless a quote is open.
  if first.header is none and not value.starts_with("\"") {
    if value.strip_prefix("'") is some(rest) { return @take_single_quoted(rest) }
    if config.is_variable(value) { return value }
    if config.acts_on_header(first.text) {
      return @up_to(value, config.without_options(value).size)
    }

    if first.is_part or mentions.before_header(first.text).has(':') { return value }
  }

  quoted =
    value.strip_prefix("\"") else return @take_paragraph(first, value, stops_at_headers: true)

  // A quote that's left open in a response mustn't take in the headers below it.
  is_open_in_header = first.header is not none and not quoted.has('"')
  text = if is_open_in_header {
    @take_paragraph(first, quoted, stops_at_headers: true)
  } else {
    @take_through(quoted, "\"")
  }

  @up_to(text, text.bytes.find('"'))
}

// Gives the value that a quote or a space ends at `end`. Another header may follow it.
fn Lines.up_to(edit self, text: Str, end: Size?) -> Text {
  at = end else return text
  if headers.is_named_in(text[at..]) { @put_back(text[at + 1..]) }
  text[..at]
}

fn Lines.take_single_quoted(edit self, start: Str) -> Text {
  var text = "", line = quoting.with_escapes(start)
  while quoting.closing_quote(line) is none and @next_in_quotes() is some(next) {
    text += "{line} "
    line = next.text
  }

  (text + @up_to(line, quoting.closing_quote(line))).replace(`\'`, "'")
}

// People wrap long policies, so one goes on until a blank line or the start of something else.
fn Lines.take_paragraph(edit self, first: Line, start: Str, stops_at_headers: Bool) -> Text {
  var text = Text(start), above = Text(start)
  loop {
    next = @next_if(
      line => not (is_break(line) or (stops_at_headers and line.is_next_header(first, above)))
    )
    line = next else break
    text += " {line.text}"
    above = line.text
  }

  text
}

fn unquoted(text: Str) -> Text {
  is_one_string = text.starts_with("\"") and text.count("\"") == 2
  if is_one_string { text[1..].cut('"').0 } else { text }
}
