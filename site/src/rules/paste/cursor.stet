// Goes through a paste's lines, and lists each as skipped as it's taken.
import ./headers { Line }
import ./json_headers
import ./skipped { Skipped }

// `unread` has the lines that are still to be taken, with the next one last. `source` has all the
// lines as one text, and `starts` has the place of each there.
pub type Cursor {
  source: Text,
  starts: List<Size>,
  pub readonly unread: List<Line>,
  pub skipped: Skipped = Skipped(),
}

pub fn Cursor.new(text: Str) -> Cursor {
  var lines = headers.read_lines(text)
  json_headers.mark_beginnings(edit lines)
  var source = "", starts = List<Size>()
  for line in lines {
    if not starts.is_empty() { source += "\n" }
    starts.push(source.size)
    source += line.text
  }

  // A paste often misses the end of its last tag.
  Cursor { source: "{source}>", starts, unread: lines.reversed() }
}

// Takes the very next line, even if it looks like a comment.
pub fn Cursor.pop(edit self) -> Line? {
  line = try @unread.pop()
  if line.is_aside() or not line.text.is_empty() { @skipped.add(line.text) }
  line
}

pub fn Cursor.next(edit self) -> Line? { @next_if(_ => true) }

// Takes the next line that isn't a comment, if it's wanted.
pub fn Cursor.next_if(edit self, is_wanted: fn(Line) -> Bool) -> Line? {
  while (try @unread.last()).is_comment() {
    comment = (try @unread.pop()).text
    if headers.is_named_in(comment) { @skipped.add_comment(comment) }
  }

  if is_wanted(try @unread.last()) { @pop() } else { none }
}

// These are taken next, in this order.
pub fn Cursor.put_back(edit self, parts: [Line]) { @unread.append(parts.reversed()) }

// The text from the start of the whole line that was just taken, for a reader that goes by tags.
pub fn Cursor.source_from_here(self) -> Str { @source[@starts[@starts.size - @unread.size - 1]..] }

// Moves past lines that such a reader has accounted for.
pub fn Cursor.advance(edit self, count: Int) { @unread.truncate(@unread.size - count) }
