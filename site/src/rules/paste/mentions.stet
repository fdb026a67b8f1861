// Finds the policy's header where a line names it, and cuts a line that names it again into parts.
import ../names
import ../policy { Delivery }
import ../quoting { quotes }
import ./config
import ./headers { Line }

const after_name = ascii_set(":=>, \t")
const separators = ascii_set(",; \t")
const name_bytes = ascii_set_where(c => c is 'a'..='z' | '0'..='9' | '-')

// A word that has the header's name in it, such as X-Content-Security-Policy. Its value begins after
// any `quote`, which is before the word if the whole header is in quotes.
pub data Mention { start: Size, name_start: Size, end: Size, value_start: Size, quote: u8? }

pub fn first_in(line: Str) -> Mention? { mention_in(line.lower_ascii(), 0) }

// `lower` is a line in lowercase.
fn mention_in(lower: Str, from: Size) -> Mention? {
  name_start = from + (try lower[from..].bytes.find_bytes(headers.policy_header))
  end = name_start + names.leading_name(lower[name_start..]).size
  var start = name_start
  while start > from and name_bytes.has(lower[start - 1]) { start -= 1 }

  value_start = lower.bytes.skip(lower.bytes.skip(end, quotes), after_name)
  if start > 0 and quotes.has(lower[start - 1]) and lower.get(end) == ':' {
    return Mention { start, name_start, end, value_start, quote: lower[start - 1] }
  }

  if lower.get(value_start) is some(quote) and quotes.has(quote) {
    Mention { start, name_start, end, value_start: value_start + 1, quote }
  } else {
    Mention { start, name_start, end, value_start, quote: none }
  }
}

// Returns none if the word is more than the name of a policy's header.
pub fn Mention.delivery(self, line: Str) -> Delivery? { headers.delivery_by(line[@start..@end]) }

// Whether this is a header whatever is before it, since its name is set off from a directive.
fn Mention.is_plain(self, line: Str) -> Bool {
  first_word = names.leading_name(line[@value_start..].trim_start())
  line.get(@end) is some(':' | '=' | '"' | '\'') and names.starts_with_directive(first_word)
}

// Finds the header's name as a word of its own, and gives what follows it.
pub fn find_header(line: Str) -> (Delivery, Text)? {
  found = try first_in(line)
  before = line[..found.start]
  if before.bytes.last() is not none | some(' ' | '\t' | '"' | '\'') { return none }
  delivery = try found.delivery(line)

  // Another header may mention it, as Access-Control-Expose-Headers does in a list of names.
  is_in_list = before.ends_with(", ") or line.get(found.end) == ','
  is_in_value = before.has(':') and not line.has('"')
  if (is_in_list or is_in_value) and not found.is_plain(line) { return none }
  if config.sets_variable(line) and not before.has(';') { return none }

  value = line[found.value_start..]
  (delivery, if found.quote is some(quote) { "{Char(quote)}{value}" } else { value })
}

// What comes before the header's name, such as a log's prefix.
pub fn before_header(line: Str) -> Str {
  line[..first_in(line)?.start else line.size]
}

// Gives a part for each header, or just one part if there's nothing to cut.
pub fn parts_of(line: Str) -> List<Line> {
  lower = line.lower_ascii()
  var earlier = mention_in(lower, 0) else return [part(line)]
  var parts = List<Line>(), start = 0, searched = earlier.end
  var is_in_comment = has_comment(line[..earlier.start])
  while mention_in(lower, searched) is some(later) {
    gap_start = searched
    searched = later.end
    if earlier.quote is none and has_comment(line[gap_start..later.start]) { is_in_comment = true }
    cut = end_of_header(line, earlier, gap_start, later) else continue
    parts.push(part(line[start..cut]))
    (start, earlier) = (cut, later)
    if is_in_comment or has_comment(line[cut..later.start]) {
      return parts + [Line { ..part(line[cut..]), aside: :comment }]
    }
  }

  parts + [part(line[start..])]
}

pub fn part(text: Str) -> Line {
  Line { text: text.trim_start_chars(separators).trim_end(), is_part: true }
}

// Returns none if the `later` mention is in the value of the `earlier` one. There's no other
// between it and `gap_start`.
fn end_of_header(line: Str, earlier: Mention, gap_start: Size, later: Mention) -> Size? {
  if later.start <= earlier.value_start { return none }
  value = line[earlier.value_start..later.start]
  if earlier.quote is some(quote) {
    size = if quote == '"' {
      value.bytes.find('"')
    } else {
      quoting.closing_quote(quoting.with_escapes(value))
    }

    return earlier.value_start + (try size) + 1
  }

  // In a config, a value with no quotes ends where the next command begins.
  if line.get(earlier.end) != ':'
      and line[gap_start..later.start].bytes.find_last(';') is some(semicolon)
      and config.acts_on_header(line[gap_start + semicolon..later.end]) {
    return gap_start + semicolon + 1
  }

  if not later.is_plain(line) { return none }
  if quotes.has(line[later.start - 1]) { later.start - 1 } else { later.start }
}

pub fn has_comment(text: Str) -> Bool {
  [" ", "\t", ";"].any(gap => ["#", "//", "/*"].any(mark => text.contains(gap + mark)))
}
