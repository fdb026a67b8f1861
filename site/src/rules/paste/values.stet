// Takes a policy's text, which may be in quotes or wrapped over several lines.
import ../names
import ../quoting
import ./config
import ./cursor { Cursor }
import ./cutting
import ./headers { Header, Line }
import ./mentions { Mention }
import ./roles { has_json, is_break }

// It may be one string in double quotes, as it's copied from code.
pub fn take_bare_policy(edit cursor: Cursor, first: Line) -> Text {
  text = take_paragraph(edit cursor, first, first.text, first.layout != :no_headers)
  is_one_string = text.starts_with("\"") and text.count("\"") == 2
  if is_one_string { text[1..].cut('"').0 } else { text }
}

// A browser takes a header's value as it comes, even with a config's quotes or variables in it.
pub fn take_sent_value(edit cursor: Cursor, first: Line, sent: Header) -> Text {
  value = if sent.is_name_alone { take_value_below(edit cursor) } else { sent.value }
  take_paragraph(edit cursor, first, value, stops_at_headers: true)
}

fn take_value_below(edit cursor: Cursor) -> Text {
  cursor.next_if(could_be_policy_value)?.text else ""
}

fn could_be_policy_value(line: Line) -> Bool {
  if line.is_aside() or has_json(line) { return false }
  if line.text.strip_prefix("'") is some(quoted) and names.has_directive(quoted) { return true }
  line.looks_like_policy() or config.is_variable(line.text)
}

// `name` is the header's, on the `first` line.
pub fn take_header_value(edit cursor: Cursor, first: Line, name: Mention) -> Text {
  start = name.value(first.text)
  value: Text = if start.is_empty() { take_value_below(edit cursor) } else { start }

  // Nothing is wrapped in a config or a log, unless a quote is open.
  if first.header is none and not value.starts_with("\"") {
    if value.strip_prefix("'") is some(rest) { return take_single_quoted(edit cursor, rest) }
    if config.is_variable(value) { return value }
    if config.acts_on_header(first.text) {
      return up_to(edit cursor, value, config.without_options(value).size)
    }

    if first.is_part or name.before(first.text).has(':') { return value }
  }

  quoted = value.strip_prefix("\"")
    else return take_paragraph(edit cursor, first, value, stops_at_headers: true)

  // A quote that's left open in a response mustn't take in the headers below it.
  is_open_in_header = first.header is not none and not quoted.has('"')
  text = if is_open_in_header {
    take_paragraph(edit cursor, first, quoted, stops_at_headers: true)
  } else {
    take_through(edit cursor, quoted, "\"")
  }

  up_to(edit cursor, text, text.bytes.find('"'))
}

// Gives the value that a quote or a space ends at `end`. Another header may follow it.
fn up_to(edit cursor: Cursor, text: Str, end: Size?) -> Text {
  at = end else return text
  if headers.is_named_in(text[at..]) { cutting.put_back_rest(edit cursor, text[at + 1..]) }
  text[..at]
}

fn take_single_quoted(edit cursor: Cursor, start: Str) -> Text {
  var text = "", line = quoting.with_escapes(start)
  while quoting.closing_quote(line) is none and next_in_quotes(edit cursor) is some(next) {
    text += "{line} "
    line = next.text
  }

  (text + up_to(edit cursor, line, quoting.closing_quote(line))).replace(`\'`, "'")
}

// People wrap long policies, so one goes on until a blank line or the start of something else.
fn take_paragraph(edit cursor: Cursor, first: Line, start: Str, stops_at_headers: Bool) -> Text {
  var text = Text(start), above = Text(start)
  loop {
    next = cursor.next_if(
      line => not (is_break(line) or (stops_at_headers and line.is_next_header(first, above)))
    )
    line = next else break
    text += " {line.text}"
    above = line.text
  }

  text
}

// A quote that's left open takes in any line, as far as the next aside.
fn next_in_quotes(edit cursor: Cursor) -> Line? { cursor.next_if(line => not line.is_aside()) }

// Joins lines on to `start` until `closer` turns up.
pub fn take_through(edit cursor: Cursor, start: Str, closer: Str) -> Text {
  var text = Text(start), is_closed = start.contains(closer)
  while not is_closed and next_in_quotes(edit cursor) is some(line) {
    text += " {line.text}"
    is_closed = line.text.contains(closer)
  }

  text
}
