// Tells a response's headers from the lines of a policy. One line often can't settle that, since
// Report-To is both a header and a directive, so each paragraph is judged as a whole.
import ../names
import ../policy { Delivery }
import ../source
import ./asides { Aside }
import ./config

// A header's name is in lower case. If nothing follows it, its value is the line below.
pub data Header { name: Text, value: Text, has_colon: Bool, is_name_alone: Bool }

// What a paragraph holds. A browser's tools copy names and values on alternate lines.
pub type Layout = no_headers | one_line_each | alternate_lines | columns

// `header` is what the line would say as a header, if it has the shape of one. A part was cut from
// a longer line.
pub data Line {
  text: Text,
  indent: Int = 0,
  header: Header? = none,
  layout: Layout = :no_headers,
  aside: Aside? = none,
  begins_json: Bool = false,
  is_part: Bool = false,
}

pub const policy_header = "content-security-policy"

const letters = ascii_set_where(c => c is 'a'..='z' | 'A'..='Z')
const token_bytes = ascii_set_where(c => letters.has(c) or c.is_digit() or "-_.!#$%&'*+^`|~".has(c))
const entry_ends = ascii_set(" \t;,")

const well_known_headers: List<Text> = [
  "age", "cache-control", "content-encoding", "content-length", "content-type", "cookie", "date",
  "etag", "expires", "last-modified", "link", "location", "nel", "permissions-policy",
  "referrer policy", "referrer-policy", "reporting-endpoints", "server", "set-cookie",
  "strict-transport-security", "vary", "via",
]

const well_known_prefixes: List<Text> = ["x-", "access-control-", "cross-origin-", policy_header]

// A policy's line may begin with one of these, and then looks like a header.
const common_schemes: List<Text> = [
  "http", "https", "ws", "wss", "data", "blob", "filesystem", "mediastream", "about", "mailto",
  "tel", "chrome-extension", "moz-extension", "ms-browser-extension", "safari-extension",
  "safari-web-extension",
]

// This drops the "< " that curl puts before a header, and the backslash that continues a line of a
// config.
pub fn read_lines(text: Str) -> List<Line> {
  printout = config.with_commands_joined(text.lines())
  found = asides.in_printout(printout)
  var lines = List.filled_by(printout.size, at => {
    printed = printout[at]
    written = if printed == "<" { "" } else { printed.trim_prefix("< ") }
    Line {
      text: written.trim().trim_suffix("\\"),
      indent: written.size - written.trim_start().size,
      aside: found[at],
    }
  })

  for at in 0..lines.size {
    if lines[at].is_aside() { continue }
    below = if lines.get(at + 1) is some(next) and not next.is_aside() { next.text } else { "" }
    lines[at].header = read_header(lines[at].text, below)
  }

  var start = 0
  for end in 0..=lines.size {
    if end < lines.size and not ends_paragraph(lines, end) { continue }
    lay_out(edit lines[start..end])
    start = end + 1
  }

  lines
}

// A blank line between two names is the first one's empty value.
fn ends_paragraph(lines: [Line], at: Size) -> Bool {
  is_value =
    0 < at < lines.size - 1 and lines[at - 1].is_name_alone() and lines[at + 1].is_name_alone()
  lines[at].text.is_empty() and not is_value
}

fn lay_out(edit paragraph: [Line]) {
  margin =
    column_margin(paragraph.map(line => if line.is_aside() { Line { text: "" } } else { line }))
  layout = if margin is none { layout_of(paragraph) } else { Layout.columns }
  end = if margin is none { paragraph.size } else { end_of_headings(paragraph) else paragraph.size }
  for edit line in paragraph[..end] {
    line.layout = layout
    if margin == line.indent { line.header = read_columns(line.text) else continue }
  }

  if end < paragraph.size { lay_out(edit paragraph[end..]) }
}

// A heading reads as a header with one space. It's skipped as one, but shows nothing about the
// lines from the policy's header on.
fn end_of_headings(paragraph: [Line]) -> Size? {
  end = try paragraph.find_where(line => not could_be_heading(line))
  if end > 0 and delivery_by(paragraph[end].text.cut(' ').0) is not none { end } else { none }
}

fn could_be_heading(line: Line) -> Bool {
  header = read_columns(line.text) else return not line.is_status()

  // Such as "Server config".
  is_label = line.header is not none and not header.name.has('-')
  is_label or not (header.is_well_known() or header.name.starts_with(":"))
}

// Where the names begin, if these are headers in columns with no colons.
fn column_margin(paragraph: [Line]) -> Int? {
  known = well_known_in(paragraph)
  if known.any(header => header.has_colon) { return none }
  has_status = paragraph.any(line => line.is_status())
  if not has_status and paragraph.any(line => config.acts_on_header(line.text)) { return none }
  for at, line in paragraph {
    header = read_across_gap(line.text) else continue

    // A config may line its values up too, but puts them in quotes.
    if header.is_well_known() and not header.value.starts_with("\"") { return line.indent }
    could_be_value = at > 0 and paragraph[at - 1].is_name_alone()
    if has_status and not could_be_value { return line.indent }
  }

  if known.any(header => header.has_policy_below()) { none } else { spaced_margin(paragraph) }
}

// A policy's own words have one space between them too, so such headers need better evidence.
fn spaced_margin(paragraph: [Line]) -> Int? {
  has_others = paragraph.any(line => line.is_status() or starts_with_other_name(line.text))
  status_at = paragraph.find_where(line => line.is_status()) else paragraph.size
  is_config = paragraph.any(line => line.text.lower_ascii().starts_with("{policy_header} \""))
  if is_config and status_at == paragraph.size { return none }

  var awaits_value = false
  for at, line in paragraph {
    could_be_value = awaits_value
    awaits_value = line.is_name_alone() and not could_be_value
    if line.header is not none { continue }
    header = read_columns(line.text) else continue
    is_header = if header.has_policy() {
      has_others
    } else {
      // Names without a dash, such as "server" and "location", are also nginx's commands.
      not could_be_value and (at > status_at or (header.is_well_known() and header.name.has('-')))
    }

    if is_header { return line.indent }
  }

  none
}

// Whether the first word is a name, and is unlikely to be a directive or a host.
fn starts_with_other_name(line: Str) -> Bool {
  name = read_columns(line)?.name else return false
  not name.bytes.any(c => c is '.' | '*' | '$')
    and name != "localhost"
    and delivery_by(name) is none
    and not names.starts_with_directive(name)
}

fn read_across_gap(line: Str) -> Header? {
  text = line.replace("\t", "  ")
  (name, value) = text.cut_text("  ")
  in_columns(name, try value)
}

// The longest name may have only one space after it, and a value may be empty.
fn read_columns(line: Str) -> Header? {
  if read_across_gap(line) is some(header) { return header }
  if line.strip_prefix("Referrer Policy ") is some(rest) {
    return in_columns("Referrer-Policy", rest)
  }

  (name, value) = line.cut(' ')
  in_columns(name, value else "")
}

fn in_columns(name: Str, value: Str) -> Header? {
  if not is_header_name(name.trim_prefix(":")) { return none }
  Header { name: name.lower_ascii(), value: value.trim(), has_colon: false, is_name_alone: false }
}

fn well_known_in(paragraph: [Line]) -> List<Header> {
  paragraph.filter_map(line => line.header).filter(header => header.is_well_known())
}

fn layout_of(paragraph: [Line]) -> Layout {
  known = well_known_in(paragraph)
  if known.any(header => header.shows_alternate_lines()) { return :alternate_lines }
  has_headers = not known.is_empty() or paragraph.any(line => line.is_status())
  if has_headers { :one_line_each } else { :no_headers }
}

fn read_header(line: Str, below: Str) -> Header? {
  (before, after) = line.trim_prefix(":").cut(':')  // HTTP/2 has names such as ":status".
  name = before.trim_end()
  if not is_header_name(name) or (after is some(rest) and is_address(name, rest)) { return none }
  value = (after else "").trim()
  Header {
    name: name.lower_ascii(),
    value: if value.is_empty() { below } else { value },
    has_colon: after is not none,
    is_name_alone: value.is_empty(),
  }
}

// A browser's tools list labels such as "Referrer Policy" as if they were headers.
fn is_header_name(name: Str) -> Bool {
  first = name.get(0) else return false
  is_label = first is 'A'..='Z' and name.bytes.all(c => letters.has(c) or c == ' ')
  is_label or (first != '\'' and name.bytes.all(c => token_bytes.has(c)))
}

// Whether a colon is that of an entry such as "https://a.example", "a.example:443" or "data:;".
fn is_address(before: Str, after: Str) -> Bool {
  next = after.get(0) else return false
  is_host = before.has('.') or before is "localhost" | "*"
  after.starts_with("//") or next is ';' | ',' or (is_host and next is '0'..='9' | '*')
}

pub fn is_named_in(text: Str) -> Bool { text.lower_ascii().contains(policy_header) }

// How the header by this name delivers its policy, if it has one.
pub fn delivery_by(name: Str) -> Delivery? { delivery_by_lowercase(name.lower_ascii()) }

table delivery_by_lowercase(name: Str) -> Delivery? {
  "content-security-policy"             => Delivery {}
  "content-security-policy-report-only" => Delivery { is_report_only: true }
  else                                  => none
}

fn Header.has_policy(self) -> Bool { delivery_by_lowercase(@name) is not none }

// Whether this can't be taken for a line of a policy.
pub fn Header.is_well_known(self) -> Bool {
  if @name == "report-to" { return @value.starts_with("\{") and @value.has(':') }
  has_known_prefix = well_known_prefixes.any(prefix => @name.starts_with(prefix))
  well_known_headers.has(@name) or (has_known_prefix and not @name.has('.'))
}

// Any other name with a colon after it may just have an empty value.
fn Header.shows_alternate_lines(self) -> Bool { not @has_colon or @has_policy_below() }

fn Header.has_policy_below(self) -> Bool {
  @is_name_alone and @has_policy() and names.has_directive(@value)
}

pub fn Line.is_aside(self) -> Bool { @aside is not none }

pub fn Line.is_comment(self) -> Bool { @text.starts_with("#") or @text.starts_with("// ") }

pub fn Line.is_name_alone(self) -> Bool { @header is some(header) and header.is_name_alone }

pub fn Line.is_status(self) -> Bool {
  @text.starts_with("HTTP/") and @text.words().list().get(1)?.parse_digits(10) is not none
}

pub fn Line.is_other_header(self) -> Bool {
  @layout != :no_headers and @header is some(header) and not header.has_policy()
}

pub fn Line.looks_like_policy(self) -> Bool {
  if @header is some(header) {
    could_be_policy = names.starts_with_directive(header.name) or common_schemes.has(header.name)
    if header.is_well_known() or not could_be_policy { return false }
  }

  names.has_directive(@text.cut_text("\{\"").0)
}

// Whether this is the header after a policy, which begins at `first` and has run as far as `above`.
pub fn Line.is_next_header(self, first: Line, above: Str) -> Bool {
  header = @header else return @is_status()
  if header.is_well_known() or (@layout == :columns and @indent <= first.indent) { return true }

  // A word by itself is an entry, unless the policy's own name stood by itself too.
  if first.header is some(own) and own.is_name_alone and not own.has_colon { return true }
  if not header.has_colon { return false }

  is_indented = @indent > first.indent
  is_host_and_port = source.read_source(@text.cut_in(entry_ends).0) is :location(_)
  if common_schemes.has(header.name) or is_host_and_port {
    not (is_indented or awaits_sources(above) or can_follow_scheme(header.value))
  } else {
    not (is_indented and names.starts_with_directive(header.name))
  }
}

fn awaits_sources(text: Str) -> Bool {
  text.trim().split_in(entry_ends).last() is some(word) and names.read_name(word).role == :sources
}

// A plain word is a host too, but it's likelier to be a header's value.
fn can_follow_scheme(text: Str) -> Bool {
  word = text.cut_in(entry_ends).0
  is_source = source.read_source(word) is not :invalid(_)
    and word.cut('/').0.bytes.any(c => c is '.' | ':' | '*')
  is_source or word.starts_with("'") or word is "" | "localhost"
}
