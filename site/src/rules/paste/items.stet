// Takes the later lines of a run of markup or JSON, of another header, or of a command.
import ../names
import ../quoting { quotes }
import ./asides
import ./config
import ./cursor { Cursor }
import ./cutting
import ./excerpt { Excerpt }
import ./headers { Line }
import ./json_headers
import ./markup { Page }
import ./mentions { find_header }
import ./roles { is_break }
import ./values

// Takes the markup that begins on the line that was just read.
pub fn take_markup(edit cursor: Cursor, first: Line, edit page: Page) -> List<Excerpt> {
  (excerpts, later_lines) = page.read_excerpts(cursor.source_from_here())
  cursor.advance(later_lines)
  if excerpts.is_empty() { [Excerpt { text: first.text }] } else { excerpts }
}

// Unless it's been found to be JSON, what begins partway through a line isn't followed past it.
pub fn take_json(edit cursor: Cursor, first: Line) -> List<Excerpt> {
  var reader = json_headers.Reader(first.text)
  while first.begins_json and cursor.next_if(line => reader.goes_on_to(line)) is some(line) {
    reader.add(line.text)
  }

  excerpts = reader.excerpts() else return []
  cursor.skipped.add_prefix(first.text[..reader.start])
  rest = reader.rest_of_line()
  if rest.is_empty() { return excerpts }
  has_more = headers.is_named_in(rest) or json_headers.find_span(rest) is not none
  if not has_more or asides.is_prompt(rest) { return excerpts + [Excerpt { text: rest }] }

  cutting.put_back_rest(edit cursor, rest)
  excerpts
}

// Takes all of a header's lines, so that its value is never read as anything else.
pub fn take_other_header(edit cursor: Cursor, first: Line) {
  if first.is_name_alone() and is_at_value(cursor.unread) { _ = cursor.pop() }

  // These open a block of YAML, where a config may keep its policy.
  if first.header is some(header) and header.value is ">" | ">-" | "|" | "|-" { return }
  while cursor.next_if(is_wrapped_value) is not none {}
}

fn is_wrapped_value(line: Line) -> Bool {
  line.header is none and not line.is_status() and not is_break(line)
}

// The line below a name is its value, unless the name was a heading or had an empty value. A wrong
// guess only matters if that line begins a response or a policy.
fn is_at_value(unread: [Line]) -> Bool {
  line = unread.last() else return false
  if line.text.is_empty() { return false }
  if line.is_name_alone() { return line.is_other_header() or not is_at_name(unread) }
  if line.layout == :alternate_lines { return true }
  begins_policy =
    find_header(line.text) is some(found) and names.has_directive(found.value(line.text))
  line.header is none and not line.is_status() and not begins_policy
}

// A value of one word looks like a name, so this counts back in pairs from where such lines end.
fn is_at_name(unread: [Line]) -> Bool {
  end = unread.find_last_where(line => not line.is_name_alone()) else return unread.size % 2 == 0
  ends_with_value = unread[end].layout != :no_headers
  ((unread.size - end) % 2 == 0) == ends_with_value
}

// A variable's value may begin on the line below, and any value may run on in quotes.
pub fn take_command(edit cursor: Cursor, first: Str) {
  is_value_below = config.sets_variable(first) and first.words_n(3).size < 3
  text: Text = if is_value_below {
    cursor.next_if(line => not is_break(line))?.text else ""
  } else {
    first
  }

  start = text.bytes.find_in(quotes) else return
  if text[..start].has('#') { return }
  _ = values.take_through(edit cursor, text[start + 1..], text[start..start + 1])
}
