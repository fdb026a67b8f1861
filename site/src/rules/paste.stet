// Finds the policies in whatever was pasted: a bare policy, a response's headers, HTML with a meta
// tag, or lines of an nginx, Apache or Caddy config.
import ./names
import ./policy { Delivery, Policy }

// `skipped` has the lines that belong to no policy.
pub data Paste { policies: List<Policy> = [], skipped: List<Text> = [] }

const header_name = "content-security-policy"
const name_bytes = ascii_set_where(c => c is 'a'..='z' | 'A'..='Z' | '0'..='9' | '-' | '_')
const quotes = ascii_set("\"'")
const after_header_name = ascii_set(":=>, \t")

// A policy's line may begin with one of these, and then looks like a header.
const common_schemes: List<Text> = [
  "http", "https", "ws", "wss", "data", "blob", "filesystem", "mediastream", "about",
]

pub fn read_paste(text: Str) -> Paste {
  var paste = Paste {}
  var lines = Lines(text)
  while lines.next() is some(line) {
    if line.starts_with("<") {
      paste.read_markup(lines.take_tag(line))
    } else if line.starts_with("HTTP/") {
      paste.begin_response(line)
    } else if find_header(line) is some((delivery, value)) {
      paste.add(lines.take_header_value(value, is_name_alone: leading_name(line) == line), delivery)
    } else if looks_like_policy(line) {
      paste.add(lines.take_paragraph(line, stops_at_headers: false), Delivery {})
    } else if not line.is_empty() {
      paste.skipped.push(line)
    }
  }

  paste
}

// A comma separates two policies, since that's how HTTP joins headers that share a name.
fn Paste.add(edit self, value: Str, delivery: Delivery) {
  for text in value.split(',') {
    found = policy.read_policy(text, delivery: delivery)
    if not found.directives.is_empty() { @policies.push(found) }
  }
}

// curl -L prints each redirect's headers too, but only the last response's policies apply.
fn Paste.begin_response(edit self, status_line: Str) {
  @skipped.append(@policies.map(earlier => earlier.text()))
  @skipped.push(status_line)
  @policies.clear()
}

fn Paste.read_markup(edit self, tag: Str) {
  equivalent = (attribute(tag, "http-equiv") else "").lower_ascii()
  is_report_only = equivalent == "{header_name}-report-only"
  if tag.lower_ascii().starts_with("<meta") and (equivalent == header_name or is_report_only) {
    @add(attribute(tag, "content") else "", Delivery { is_meta_tag: true, is_report_only })
  } else {
    @skipped.push(tag)
  }
}

fn attribute(tag: Str, name: Str) -> Text? {
  tight = tag.replace(" =", "=")
  start = (try tight.lower_ascii().bytes.find_bytes(" {name}=")) + name.size + 2
  rest = tight[start..].trim_start()
  first = try rest.get(0)
  value = if quotes.has(first) {
    rest[1..].cut_text(rest[..1]).0
  } else {
    rest.cut(' ').0.cut('>').0
  }

  value
    .replace("&#39;", "'")
    .replace("&#039;", "'")
    .replace("&#x27;", "'")
    .replace("&apos;", "'")
    .replace("&amp;", "&")
}

// Finds the header's name as a word of its own, and gives what follows it.
fn find_header(line: Str) -> (Delivery, Text)? {
  start = try line.lower_ascii().bytes.find_bytes(header_name)
  if start > 0 and line[start - 1] is not ' ' | '\t' | '"' | '\'' { return none }
  end = line.bytes.skip(start, name_bytes)
  name = line[start..end].lower_ascii()
  is_report_only = name == "{header_name}-report-only"
  if name != header_name and not is_report_only { return none }

  // The whole header may be in quotes, as in PHP's header("Content-Security-Policy: …").
  is_all_quoted = line[..start].ends_with("\"") and line[end..].starts_with(":")
  value = line[end..].trim_start_chars(quotes).trim_start_chars(after_header_name)
  (Delivery { is_report_only }, if is_all_quoted { "\"{value}" } else { value })
}

// A misspelled directive counts too, so that it can be explained.
fn looks_like_policy(line: Str) -> Bool {
  not is_other_header(line) and line.split(';').list().any(starts_with_directive)
}

fn starts_with_directive(text: Str) -> Bool {
  word = leading_name(text.trim().trim_prefix("\"")).lower_ascii()
  names.read_name(word) != :unknown or word.ends_with("-src") or word.ends_with("_src")
}

fn is_other_header(line: Str) -> Bool {
  if line.starts_with("HTTP/") { return true }
  name = leading_name(line).lower_ascii()
  after = line[name.size..]
  is_scheme = common_schemes.has(name) or name.ends_with("-extension")
  (after == ":" or after.starts_with(": ")) and not is_scheme and not starts_with_directive(line)
}

fn leading_name(text: Str) -> Str { text[..text.bytes.skip(0, name_bytes)] }

// The lines that are still to be read, with the next one last.
type Lines { unread: List<Text> }

// This drops comments, the "< " that curl puts before a header, and the backslash that continues a
// line of a config.
fn Lines.new(text: Str) -> Lines {
  lines: List<Text> =
    text.lines().map(line => Text(line.trim_prefix("< ").trim().trim_suffix("\\")))
  Lines {
    unread: lines
      .filter(line => not line.starts_with("#") and not line.starts_with("// "))
      .reversed(),
  }
}

fn Lines.next(edit self) -> Text? { @unread.pop() }

// Joins lines on to `start` until `closer` turns up.
fn Lines.take_through(edit self, start: Str, closer: Str) -> Text {
  var text = Text(start), is_closed = start.contains(closer)
  while not is_closed and @next() is some(line) {
    text += " {line}"
    is_closed = line.contains(closer)
  }

  text
}

fn Lines.take_tag(edit self, start: Str) -> Text {
  is_comment = start.starts_with("<!--")
  var tag = "", line = Text(start), is_in_quotes = false
  loop {
    if tag_end(line, is_comment, edit is_in_quotes) is some(end) {
      // Each tag that follows on this line becomes a line of its own.
      for later in line[end..].split_text("<")[1..].reversed() { @unread.push("<{later}") }
      return (tag + line[..end]).replace("\t", " ")
    }

    tag += "{line} "
    line = @next() else return tag
  }
}

// A ">" in quotes, as in a template's placeholder for a nonce, doesn't end its tag.
fn tag_end(line: Str, is_comment: Bool, edit is_in_quotes: Bool) -> Int? {
  if is_comment {
    return line.bytes.find_bytes("-->").map(at => at + "-->".size)
  }

  for at, byte in line.bytes {
    if byte == '"' { is_in_quotes = not is_in_quotes }
    if byte == '>' and not is_in_quotes { return at + 1 }
  }

  none
}

fn Lines.take_header_value(edit self, start: Str, is_name_alone: Bool) -> Text {
  is_below = start.is_empty() and @unread.last() is some(below) and looks_like_policy(below)
  first: Text = if is_below { @next() else "" } else { start }

  // A browser's tools copy names and values on alternate lines, with no colons.
  if is_name_alone { return first }
  quoted = first.strip_prefix("\"") else return @take_paragraph(first, stops_at_headers: true)
  @take_through(quoted, "\"").cut('"').0
}

// People wrap long policies, so one goes on until a blank line or the start of something else.
fn Lines.take_paragraph(edit self, start: Str, stops_at_headers: Bool) -> Text {
  var text = Text(start)
  while @next() is some(line) {
    is_another = line.starts_with("<")
      or find_header(line) is not none
      or (stops_at_headers and is_other_header(line))
    if line.is_empty() or is_another {
      @unread.push(line)
      break
    }

    text += " {line}"
  }

  is_one_string = text.starts_with("\"") and text.count("\"") == 2
  if is_one_string { text[1..].cut('"').0 } else { text }
}
