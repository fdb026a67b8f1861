// Finds the policies in headers that are written as JSON, whole or as some of its members or items.
import json { Member, Node }
import ../policy { Delivery }
import ../quoting { quotes }
import ./excerpt { Excerpt }
import ./headers { Line }
import ./mentions

const openers = ascii_set("\{[")
const openers_and_blanks = ascii_set("\{[ \t")
const beginnings = ascii_set("\{[\"")
const closers = ascii_set("}], \t")
const punctuation = ascii_set("\{}[], \t")
const joiners = ascii_set(":=> \t")

// What follows a bracket may be on a later line, so this goes from the last line to the first.
pub fn mark_beginnings(edit lines: [Line]) {
  var is_string_next = false, is_code_next = false
  for edit line in reverse lines {
    inner = line.text.trim_start_chars(punctuation)
    if not inner.is_empty() and not line.is_comment() {
      is_string_next = inner.starts_with("\"")
      is_code_next = leading_string(inner) is some((_, rest)) and rest.get(0) is some('=' | ',')
    }

    // A config, a script and a template have braces too.
    brackets = line.text[..line.text.size - inner.size]
    opens_list = brackets.has('[') and is_string_next
    opens_object = brackets.count("\{") == 1 and is_string_next and not is_code_next
    begins = opens_list or opens_object or begins_with_member(line.text)
    line.begins_json = begins and not line.is_aside()
  }
}

// YAML and code also put the header's name in quotes, and their values aren't always JSON.
fn begins_with_member(line: Str) -> Bool {
  if member_name(line) is none { return false }
  is_like_config = round_header_name(line) is some((_, after)) and after.starts_with(":")
  not is_like_config or is_named_within(line) or Reader(line).excerpts() is not none
}

// The string that a text begins with, and what follows it.
fn leading_string(text: Str) -> (Str, Str)? {
  (string, rest) = (try text.strip_prefix("\"")).cut('"')
  (string, (try rest).trim_start())
}

fn member_name(line: Str) -> Text? {
  (name, rest) = try leading_string(line)
  if rest.starts_with(":") { name.lower_ascii() } else { none }
}

// The text on each side of the header's name, if that's in quotes of its own.
fn round_header_name(line: Str) -> (Text, Text)? {
  if line.bytes.find_in(quotes) is none { return none }
  found = try mentions.first_in(line)
  (before, after) = (found.before(line), line[found.end..])
  if not (quotes.has(try before.bytes.last()) and quotes.has(try after.get(0))) { return none }
  if found.delivery(line) is none { return none }
  (before[..before.size - 1].trim_end(), after[1..].trim_start())
}

// Whether the header's name is a member's value, or has a list after it. No config sends it so.
pub fn is_named_within(line: Str) -> Bool {
  (before, after) = round_header_name(line) else return false
  before.trim_suffix("[").trim_end().ends_with(":")
    or after.trim_start_chars(joiners).starts_with("[")
}

// JSON partway through a line. It has no `end` if it may go on below.
pub data Span { start: Size, end: Size? }

// Finds the JSON that has the line's first mention of the header, or that's left open before any.
pub fn find_span(line: Str) -> Span? {
  var at = 0
  while next_beginning(line, at) is some(start) {
    if headers.is_named_in(line[at..start]) { return none }
    var reader = Reader { first_name: none }
    at = start + (reader.scan(line[start..]) else return Span { start, end: none })
    if headers.is_named_in(line[start..at]) { return Span { start, end: at } }
  }

  none
}

fn next_beginning(line: Str, from: Size) -> Size? {
  var at = from
  while line[at..].bytes.find_in(beginnings) is some(offset) {
    start = at + offset
    at = line.bytes.skip(start + 1, openers_and_blanks)
    begins = if openers.has(line[start]) {
      line.get(at) is none | some('"')
    } else {
      member_name(line[start..]) is not none
    }

    if begins { return start }
    if line[start] == '"' { at = start + 1 }
  }

  none
}

// Gathers JSON a line at a time. Once it has ended, `rest` is what's left of its last line. The
// lines are only joined at the end, since a browser copies a growing text whenever it's looked at.
pub type Reader {
  lines: List<Text> = [],
  rest: Text? = none,
  depth: Int = 0,
  is_in_string: Bool = false,
  is_in_comment: Bool = false,
  comments: List<Text> = [],
  first_name: Text?,
  pub readonly start: Size = 0,  // Where it begins on its first line.
}

pub fn Reader.new(line: Str) -> Reader {
  first_name = member_name(line)
  start = if first_name is none { line.bytes.find_in(openers) else line.size } else { 0 }
  var reader = Reader { first_name, start }
  reader.add(line[start..])
  reader
}

pub fn Reader.add(edit self, line: Str) {
  // A string that's wrapped is still one string.
  gap = if @is_in_string { " " } else { "\n" }
  end = @scan(line)
  @lines.push(gap + line[..end else line.size])
  if end is some(at) { @rest = line[at..] }
}

// Gives the place where the JSON ends, if a bracket on this line ends it.
fn Reader.scan(edit self, line: Str) -> Size? {
  var is_escaped = false, comment_end = if @is_in_comment { @pass_comment(line) } else { 0 }
  for at, byte in line.bytes {
    if at < comment_end { continue }
    if is_escaped {
      is_escaped = false
    } else if byte == '"' {
      @is_in_string = not @is_in_string
    } else if @is_in_string {
      is_escaped = byte == '\\'
    } else if byte == '/' and line.get(at + 1) is some('/' | '*') {
      comment_end = at + @pass_comment(line[at..])
    } else if openers.has(byte) {
      @depth += 1
    } else if byte is '}' | ']' {
      if @depth == 0 { return at }
      @depth -= 1
      if @depth == 0 and not has_more_items(line[at + 1..]) { return at + 1 }
    }
  }

  none
}

// Gives the size of the comment that `text` begins with or begins in.
fn Reader.pass_comment(edit self, text: Str) -> Size {
  is_block = @is_in_comment or text.starts_with("/*")
  end = if is_block { text.bytes.find_bytes("*/").map(at => at + 2) } else { none }
  comment = text[..end else text.size]
  if @is_in_comment {
    @comments[@comments.size - 1] += "\n{comment}"
  } else {
    @comments.push(comment)
  }

  @is_in_comment = is_block and end is none
  comment.size
}

// A log may have a comma of its own after the JSON.
fn has_more_items(rest: Str) -> Bool {
  next = rest.trim_start().strip_prefix(",") else return false
  next.trim_start().get(0) is none | some('"' | '{' | '[' | '}' | ']')
}

pub fn Reader.is_open(self) -> Bool { @rest is none and (@depth > 0 or @is_in_string) }

pub fn Reader.names_header(self) -> Bool { @lines.any(line => headers.is_named_in(line)) }

// What follows the JSON on its last line.
pub fn Reader.rest_of_line(self) -> Str { (@rest else "").trim_start_chars(closers) }

// JSON that's left open ends where something else plainly begins.
pub fn Reader.goes_on_to(self, line: Line) -> Bool {
  is_header = line.is_status() or (line.header is some(header) and header.is_well_known())
  if @rest is not none or line.is_aside() or is_header { return false }
  above = @lines[@lines.size - 1]
  if @depth == 0 and not @is_in_string and not above.ends_with(":") {
    // A pair's two members may have been copied without their brackets.
    return @first_name is some("name" | "key" | "value")
      and member_name(line.text) is some("name" | "key" | "value")
  }

  is_after_blank = above.ends_with("\n") or above.ends_with(" ")
  not is_after_blank or line.text.is_empty() or line.text[0] is '"' | '{' | '}' | '[' | ']'
}

// Returns none if it can't be read.
pub fn Reader.excerpts(self) -> List<Excerpt>? {
  // A script may join a list of directives into one policy.
  if @rest_of_line().starts_with(".") { return none }

  text = @lines.join("")
  whole = if @first_name is none { "[{text}\n]" } else { "\{{text}\n}" }
  options = json.Options { allow_duplicates: true, allow_comments: true }
  document = json.parse_with(whole, options) catch _ { return none }
  var finder = Finder {}
  finder.visit(document.root())
  finder.excerpts + @comments.filter(headers.is_named_in).map(comment => Excerpt { text: comment })
}

// `response` is where the excerpts of a HAR file's latest response begin and end.
type Finder { excerpts: List<Excerpt> = [], response: (Size, Size) = (0, 0) }

// Whatever has no policy in it becomes one excerpt.
fn Finder.visit(edit self, node: Node, name: Str? = none) {
  start = @excerpts.size
  key = (name else "headers").lower_ascii()
  match node.value() {
    :object(members) if key != "request" => @visit_members(members.list())
    :list(items) if key is "headers" | "rawheaders" => @visit_headers(items.list())
    :list(items) => for item in items { @visit(item) }
    else => {}
  }

  if @excerpts[start..].all(excerpt => excerpt.policy is none) {
    @excerpts.truncate(start)
    label = if name is some(written) { "{json.quote(written)}: " } else { "" }
    @excerpts.push(Excerpt { text: label + node.json() })
  }

  if key == "response" and node.get("status") is not none {
    for edit earlier in @excerpts[@response.0..@response.1] { earlier.policy = none }
    @response = (start, @excerpts.size)
  }
}

fn Finder.visit_members(edit self, members: [Member]) {
  // Where pairs have run together, there's no telling which value is whose.
  keys = members.map(member => member.name.lower_ascii())
  is_one_pair = ["name", "key", "value"].all(part => keys.count(key => key == part) <= 1)
  named = if is_one_pair { members.filter_map(named_by).first() } else { none }
  for member in members {
    is_value = member.name.equals_no_case_ascii("value")
    if (if is_value { named } else { headers.delivery_by(member.name) }) is some(delivery) {
      @add_values(member.value, delivery)
    } else if named_by(member) is none {
      @visit(member.value, name: member.name)
    }
  }
}

fn named_by(member: Member) -> Delivery? {
  if member.name.lower_ascii() is not "name" | "key" { return none }
  headers.delivery_by(try member.value.as_text())
}

// Strings in a list of headers are whole lines, or else names and values in turn.
fn Finder.visit_headers(edit self, items: [Node]) {
  has_lines = items.first()?.as_text() is some(first) and first.has(' ') and first.has(':')
  var named: Delivery? = none
  for at, item in items {
    text = item.as_text() else ""
    if named.take() is some(delivery) {
      @add_values(item, delivery)
    } else if has_lines
        and text.cut(':') is (name, some(value))
        and headers.delivery_by(name) is some(delivery) {
      @excerpts.push(Excerpt { text, policy: (delivery, value) })
    } else {
      if at % 2 == 0 { named = headers.delivery_by(text) }
      if named is none { @visit(item) }
    }
  }
}

fn Finder.add_values(edit self, node: Node, delivery: Delivery) {
  match node.value() {
    :text(value) => @excerpts.push(Excerpt { text: value, policy: (delivery, value) })
    :list(items) => for item in items { @add_values(item, delivery) }
    else => @visit(node)
  }
}
