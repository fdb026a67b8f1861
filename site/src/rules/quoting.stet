// The quotes that people and configs put round a value.

pub const quotes = ascii_set("\"'")

// YAML escapes a quote by doubling it.
pub fn with_escapes(quoted: Str) -> Text {
  if quoted.contains(" ''") { quoted.replace("''", `\'`) } else { quoted }
}

// Where a value in single quotes ends. People often forget to escape the quotes of a keyword.
pub fn closing_quote(line: Str) -> Int? {
  var is_in_keyword = false, before: u8 = ' '
  for at, byte in line.bytes {
    if byte == '\'' and before != '\\' {
      begins_keyword = before == ' ' and line.get(at + 1) is some('a'..='z' | 'A'..='Z')
      if not is_in_keyword and not begins_keyword { return at }
      is_in_keyword = not is_in_keyword
    }

    before = byte
  }

  none
}
