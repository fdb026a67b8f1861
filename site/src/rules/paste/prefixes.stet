// Finds JSON behind a log's prefix, so that it's read as it would be without one.
import ./config
import ./cursor { Cursor }
import ./headers { Line }
import ./json_headers
import ./markup

// Looking for the end of JSON has already failed on all but the last `unsearched` lines. Without
// that, each line of a log that's cut short would search all those below it.
pub type Search { unsearched: Size }

pub fn Search.new(cursor: Cursor) -> Search { Search { unsearched: cursor.unread.size } }

// Gives the line without its prefix, or as an aside if its JSON is cut short. What's closed and
// can't be read is likely to be code.
pub fn Search.json_in(edit self, line: Line, edit cursor: Cursor) -> Line? {
  start = (try json_headers.find_span(line.text)).start
  if not could_be_prefix(line.text[..start]) { return none }
  text = line.text[start..]

  // A block of code or config opens with a brace too.
  if not text.has('"') and cursor.unread.last()?.text.get(0) is not some('"' | '{' | '[' | '/') {
    return none
  }

  var reader = json_headers.Reader(text), left = cursor.unread.size
  while 0 < left <= @unsearched and reader.goes_on_to(cursor.unread[left - 1]) {
    left -= 1
    if not cursor.unread[left].is_comment() { reader.add(cursor.unread[left].text) }
  }

  if reader.is_open() {
    @unsearched = min(@unsearched, left)
    return if headers.is_named_in(text) { Line { ..line, aside: :cut_json } } else { none }
  }

  if not reader.names_header() or reader.excerpts() is none { return none }
  cursor.skipped.add_prefix(line.text[..start])
  Line { text, begins_json: true }
}

// JSON isn't a log's if it's in a tag, a comment, a variable or a command that sends no policy.
fn could_be_prefix(text: Str) -> Bool {
  // A syslog's <134> is no tag, and the #1234 of Ruby's process is no comment.
  var plain = Text(text)
  for digit in 0..10 {
    plain = plain.replace("<{digit}", "").replace("#{digit}", "")
  }

  not markup.begins_on(Line { text: plain })
    and not config.has_comment(" {plain}")
    and not config.sets_variable(plain)
    and not config.begins_command_that_sends_nothing(plain)
}
