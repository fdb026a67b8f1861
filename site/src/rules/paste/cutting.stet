// Cuts a line that has several headers into parts, which are then taken as lines of their own.
import ../names
import ../quoting { quotes }
import ./config
import ./cursor { Cursor }
import ./headers { Line }
import ./json_headers
import ./markup
import ./mentions { Mention, find_header }

const separators = ascii_set(",; \t")

// Gives the first part of the line that was just taken, or all of it, and puts the others back.
pub fn first_part(edit cursor: Cursor, take line: Line, is_in_response: Bool) -> Line {
  if not headers.is_named_in(line.text) or markup.begins_on(line) {
    if line.is_part { line.aside = :leftover }
    return line
  }

  // What a server sent is never cut, and nor is a value that doesn't begin with a directive.
  if line.layout != :no_headers
      and line.header is some(own)
      and (is_in_response or not names.starts_with_directive(own.value)) {
    return line
  }

  parts = parts_of(line.text)
  if parts.size > 1 {
    cursor.put_back(parts[1..])
    line = Line { ..line, text: parts[0].text, is_part: true }
    cursor.skipped.unlist_item()
    cursor.skipped.add(line.text)
  }

  // A log's prefix may have the shape of a header.
  if line.layout == :no_headers and line.header is not none and find_header(line.text) is not none {
    line.header = none
  }

  // A part is never a bare policy, since the other headers on its line may have cookies.
  if line.is_part and not begins_policy_header(line.text) { line.aside = :leftover }
  line
}

fn begins_policy_header(text: Str) -> Bool {
  written = find_header(text)?.value(text) else return false
  value = written.trim_start_chars(quotes)
  value.is_empty() or names.has_directive(value) or config.is_variable(value)
}

// Leaves the rest of a line to be taken next, with each JSON in it as a part of its own.
pub fn put_back_rest(edit cursor: Cursor, text: Str) {
  var parts = List<Line>(), start = 0
  while json_headers.find_span(text[start..]) is some(span) and span.end is some(size) {
    parts.push(part(text[start..start + size]))
    start += size
  }

  last = part(text[start..])
  if not last.text.is_empty() { parts.push(last) }
  cursor.skipped.unlist_end(text)
  cursor.put_back(parts)
}

// Gives a part for each header, or just one part if there's nothing to cut.
pub fn parts_of(line: Str) -> List<Line> {
  lower = line.lower_ascii()
  var earlier = mentions.in_lowercase(lower, 0) else return [part(line)]
  if mentions.in_lowercase(lower, earlier.end) is none { return [part(line)] }

  var parts = List<Line>(), start = 0, searched = earlier.end
  var is_in_comment = config.has_comment(line[..earlier.start])
  while mentions.in_lowercase(lower, searched) is some(later) {
    gap_start = searched
    searched = later.end
    gap = line[gap_start..later.start]
    if earlier.quote is none and config.has_comment(gap) { is_in_comment = true }
    cut = end_of_header(line, earlier, gap_start, later) else continue
    parts.push(part(line[start..cut]))
    (start, earlier) = (cut, later)
    if is_in_comment or config.has_comment(line[cut..later.start]) {
      return parts + [Line { ..part(line[cut..]), aside: :comment }]
    }
  }

  parts + [part(line[start..])]
}

fn part(text: Str) -> Line {
  Line { text: text.trim_start_chars(separators).trim_end(), is_part: true }
}

// Returns none if the `later` mention is in the value of the `earlier` one. There's no other
// between it and `gap_start`.
fn end_of_header(line: Str, earlier: Mention, gap_start: Size, later: Mention) -> Size? {
  if later.start <= earlier.value_start { return none }
  value = line[earlier.value_start..later.start]
  if earlier.quote is some(quote) {
    size = if quote == '"' {
      value.bytes.find('"')
    } else {
      quoting.closing_quote(quoting.with_escapes(value))
    }

    return earlier.value_start + (try size) + 1
  }

  // In a config, a value with no quotes ends where the next command begins.
  if line.get(earlier.end) != ':'
      and line[gap_start..later.start].bytes.find_last(';') is some(semicolon)
      and config.acts_on_header(line[gap_start + semicolon..later.end]) {
    return gap_start + semicolon + 1
  }

  if not later.is_plain(line) { return none }
  if quotes.has(line[later.start - 1]) { later.start - 1 } else { later.start }
}
