// Finds the policies in whatever was pasted: a bare policy, a response's headers, HTML with a meta
// tag, JSON, or lines of an nginx, Apache or Caddy config.
import ./paste/config
import ./paste/cursor { Cursor }
import ./paste/cutting
import ./paste/excerpt { Excerpt }
import ./paste/headers { Line }
import ./paste/items
import ./paste/markup { Page }
import ./paste/mentions
import ./paste/prefixes
import ./paste/roles
import ./paste/values
import ./policy { Delivery, Policy }
import ./warnings { Warning }

// `skipped` has the lines that belong to no policy.
pub data Paste {
  policies: List<Policy> = [],
  skipped: List<Text> = [],
  warnings: Set<Warning> = Set(),
}

pub fn read_paste(text: Str) -> Paste {
  var scan = Scan(text)
  while scan.next_item() is some(line) { scan.read_item(line) }

  if scan.policies.any(policy => policy.has_nonce_placeholder()) {
    scan.warnings.add(:nonce_placeholder)
  }

  Scan { cursor, policies, warnings: found, .. } = take scan
  Paste { policies, skipped: cursor.skipped.into_list(), warnings: found }
}

// What's known partway through a paste.
type Scan {
  cursor: Cursor,
  search: prefixes.Search,
  policies: List<Policy> = [],
  warnings: Set<Warning>,
  page: Page = Page(),
  is_in_response: Bool = false,
  first_sent: Size? = none,           // Where the policies from responses begin.
  configured: Set<Delivery> = Set(),  // The headers that Apache's lines have given a policy.
}

fn Scan.new(text: Str) -> Scan {
  cursor = Cursor(text)
  Scan { search: prefixes.Search(cursor), cursor, warnings: warnings.noted_in(text.lines()) }
}

// Gives the line that begins the next item, without a log's prefix or any later header on it.
fn Scan.next_item(edit self) -> Line? {
  @cursor.skipped.begin_item()
  line = try @cursor.next()
  is_whole = line.is_aside() or line.begins_json or line.is_status() or line.is_other_header()
  if is_whole { return line }
  if @search.json_in(line, edit @cursor) is some(json) { return json }
  cutting.first_part(edit @cursor, line, @is_in_response)
}

// An item stays listed as skipped unless it's read here.
fn Scan.read_item(edit self, line: Line) {
  command = config.read_header_command(line.text)
  if command is some(later) and later.overrides and @configured.has(later.delivery) {
    @warnings.add(:override)
  }

  match roles.role_of(line, @page) {
    :json => @read_json(line)
    :markup | :page_text => @read_markup(line)
    :status => @begin_response(line)
    :policy_header => @read_policy_header(line, is_apache: command is not none)
    :bare_policy => @read_bare_policy(line)
    :other_header => items.take_other_header(edit @cursor, line)
    :mention | :command => items.take_command(edit @cursor, line.text)
    :aside | :blank | :stray => {}
  }
}

// JSON with no policy in it stays listed as the lines that it was.
fn Scan.read_json(edit self, line: Line) {
  var excerpts = items.take_json(edit @cursor, line)
  if excerpts.all(excerpt => excerpt.policy is none) { return }
  for edit excerpt in excerpts {
    if excerpt.policy is some((_, value)) and config.is_variable(value) {
      @warnings.add(:variable)
      excerpt.policy = none
    }
  }

  @add_excerpts(excerpts)
}

fn Scan.read_markup(edit self, line: Line) {
  @add_excerpts(items.take_markup(edit @cursor, line, edit @page))
  if @page.has_ignored_tag { @warnings.add(:ignored_tag) }
}

// curl -L prints each redirect's headers too, but only the last response's policies apply.
fn Scan.begin_response(edit self, status: Line) {
  start = @first_sent else @policies.size
  @cursor.skipped.unlist_item()
  for earlier in @policies[start..] { @cursor.skipped.add(earlier.text()) }

  @cursor.skipped.add(status.text)
  @policies.truncate(start)
  @warnings.retain(warning => not warning.is_settled_by_response)
  @page = Page()
  @first_sent = start
  @is_in_response = true
}

fn Scan.read_policy_header(edit self, line: Line, is_apache: Bool = false) {
  name = mentions.first_in(line.text) else panic("its role says that it names the header")
  delivery = name.delivery(line.text) else panic("and that the name is a word of its own")
  if line.header is not none { @begin_sent_policies() }
  if @is_in_response and line.header is some(sent) {
    return @add_item(values.take_sent_value(edit @cursor, line, sent), delivery)
  }

  written = values.take_header_value(edit @cursor, line, name)
  if config.is_variable(written) {
    @warnings.add(:variable)
    return
  }

  @cursor.skipped.add_prefix(name.before(line.text))
  count = @policies.size
  @add_item(written, delivery)
  if is_apache and @policies.size > count { @configured.add(delivery) }
}

fn Scan.read_bare_policy(edit self, line: Line) {
  if line.layout != :no_headers { @begin_sent_policies() }
  @add_item(values.take_bare_policy(edit @cursor, line), Delivery {})
}

// A paste may lack its first response's status line.
fn Scan.begin_sent_policies(edit self) {
  if @first_sent is none { @first_sent = @policies.size }
}

fn Scan.add_item(edit self, value: Str, delivery: Delivery) {
  @cursor.skipped.unlist_item()
  @add_policies(value, delivery)
}

fn Scan.add_excerpts(edit self, excerpts: [Excerpt]) {
  @cursor.skipped.unlist_item()
  for excerpt in excerpts {
    if excerpt.policy is some((delivery, value)) {
      @add_policies(value, delivery)
    } else {
      @cursor.skipped.add(excerpt.text)
    }
  }
}

// A comma separates two policies, since that's how HTTP joins headers that share a name.
fn Scan.add_policies(edit self, value: Str, delivery: Delivery) {
  for text in value.split(',') {
    found = policy.read_policy(text, delivery: delivery)
    if not found.directives.is_empty() { @policies.push(found) }
  }
}
