// Finds the policy's header where a line names it.
import ../names
import ../policy { Delivery }
import ../quoting { quotes }
import ./config
import ./headers

const after_name = ascii_set(":=>, \t")
const name_bytes = ascii_set_where(c => c is 'a'..='z' | '0'..='9' | '-')

// A word that has the header's name in it, such as X-Content-Security-Policy. Its value begins
// after any `quote`, which is before the word if the whole header is in quotes.
pub data Mention { start: Size, end: Size, value_start: Size, quote: u8? }

fn find_name(lower: Str, from: Size) -> Size? {
  from + (try lower[from..].bytes.find_bytes(headers.policy_header))
}

// The line in lowercase, as far as the header's name, even if that's partway through a word.
pub fn up_to_name(line: Str) -> Text? {
  lower = line.lower_ascii()
  lower[..try find_name(lower, 0)]
}

pub fn first_in(line: Str) -> Mention? { in_lowercase(line.lower_ascii(), 0) }

// Gives the first that's at or after `from`.
pub fn in_lowercase(lower: Str, from: Size) -> Mention? {
  var start = try find_name(lower, from)
  end = start + names.leading_name(lower[start..]).size
  while start > from and name_bytes.has(lower[start - 1]) { start -= 1 }

  value_start = lower.bytes.skip(lower.bytes.skip(end, quotes), after_name)
  if start > 0 and quotes.has(lower[start - 1]) and lower.get(end) == ':' {
    return Mention { start, end, value_start, quote: lower[start - 1] }
  }

  if lower.get(value_start) is some(quote) and quotes.has(quote) {
    Mention { start, end, value_start: value_start + 1, quote }
  } else {
    Mention { start, end, value_start, quote: none }
  }
}

// Returns none if the word is more than the name of a policy's header.
pub fn Mention.delivery(self, line: Str) -> Delivery? { headers.delivery_by(line[@start..@end]) }

// What comes before the word, such as a command or a log's prefix.
pub fn Mention.before(self, line: Str) -> Str { line[..@start] }

// The rest of the line, from any quote that opens the value.
pub fn Mention.value(self, line: Str) -> Text {
  rest = line[@value_start..]
  if @quote is some(quote) { "{Char(quote)}{rest}" } else { rest }
}

// Whether this is a header whatever is before it, since its name is set off from a directive.
pub fn Mention.is_plain(self, line: Str) -> Bool {
  first_word = names.leading_name(line[@value_start..].trim_start())
  line.get(@end) is some(':' | '=' | '"' | '\'') and names.starts_with_directive(first_word)
}

// Finds the header's name as a word of its own, where it may begin a policy.
pub fn find_header(line: Str) -> Mention? {
  found = try first_in(line)
  before = found.before(line)
  if before.bytes.last() is not none | some(' ' | '\t' | '"' | '\'') { return none }
  if found.delivery(line) is none { return none }

  // Another header may mention it, as Access-Control-Expose-Headers does in a list of names.
  is_in_list = before.ends_with(", ") or line.get(found.end) == ','
  is_in_value = before.has(':') and not line.has('"')
  if (is_in_list or is_in_value) and not found.is_plain(line) { return none }
  if config.sets_variable(line) and not before.has(';') { return none }
  found
}
