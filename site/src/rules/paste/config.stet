// Knows the lines of a server's config that look as if they gave a policy, and don't.
import ../names
import ../policy { Delivery }
import ./headers

const word_ends = ascii_set(" \t(;")

// nginx writes $name, Apache ${name} or %{name}e, and Caddy {$name}.
const variable_marks: List<Text> = ["$", `%{`, `{`]

const name_wrappers = ascii_set("\"':")

// One of Apache's Header lines, for a policy's header. If it `overrides`, it may replace, change or
// remove what an earlier one gave.
pub data HeaderCommand { delivery: Delivery, overrides: Bool }

// Joins the next line on to a Header line that breaks off before the header's name.
pub fn with_commands_joined(lines: [Str]) -> List<Text> {
  var joined = List<Text>()
  for line in lines {
    if edit joined.last() is some(above) and breaks_off(above) {
      above = "{above.trim_suffix("\\")} {line.trim()}"
    } else {
      joined.push(line)
    }
  }

  joined
}

fn breaks_off(line: Str) -> Bool {
  words = (line.strip_suffix("\\") else return false).words_n(4)
  words.size < 4 and words.first()?.lower_ascii() == "header" and not line.has('-')
}

pub fn read_header_command(line: Str) -> HeaderCommand? {
  if not line.cut_in(word_ends).0.equals_no_case_ascii("header") { return none }
  words = line.words_n(5).map(word => word.lower_ascii())
  [_, verb, name, ..] = words.filter(word => word is not "always" | "onsuccess") else return none
  HeaderCommand {
    delivery: try headers.delivery_by(name.trim_chars(name_wrappers)),
    overrides: verb is "set" | "edit" | "edit*" | "unset",
  }
}

// The words of a command, as far as where it names the policy's header.
fn command_words(line: Str) -> List<Text> {
  lower = line.lower_ascii()
  (before, some(_)) = lower.cut_text(headers.policy_header) else return []
  command = before.cut_last(';').1 else before
  command.split_in(word_ends).map(word => Text(word))
}

// Whether a command such as add_header or Header names the policy's header. A word with a dash is
// likelier to be another header's name, as Access-Control-Expose-Headers is.
pub fn acts_on_header(line: Str) -> Bool {
  command_words(line).any(word => word.contains("header") and not word.has('-'))
}

// Whether a command names the header, and gives a browser no policy of its own. It may unset the
// header, edit it, pass it on, add it to a request, or be in a comment.
pub fn only_names_header(line: Str) -> Bool {
  command_words(line).any(word => {
    word is "unset" | "more_clear_headers" | "header_remove" | "del-header"
      or word is "edit" | "edit*" | "proxy_set_header" | "requestheader"
      or word.ends_with("_hide_header")
      or word.ends_with("_pass_header")
      or word.starts_with("#")
  })
}

pub fn sets_variable(line: Str) -> Bool {
  [command, name, ..] = line.lower_ascii().words_n(3) else return false
  command is "define" | "setenv" or (command == "set" and name.starts_with("$"))
}

// Whether a header's value is a variable, with no directive written beside it.
pub fn is_variable(value: Str) -> Bool {
  bare = value.cut_text(" #").0.trim_prefix("'").trim_prefix("\"").trim_start()
  variable_marks.any(mark => bare.starts_with(mark))
    and not bare.split_in(word_ends).any(names.starts_with_directive)
}

// Whether this is a command, and so no line of a bare policy. Any words before directives in
// quotes count as one.
pub fn is_command(line: Str) -> Bool {
  if line.cut_in(word_ends).0.lower_ascii() is "add_header" | "header" or sets_variable(line) {
    return true
  }

  (before, some(quoted)) = line.cut('"') else return false
  not before.is_empty()
    and not names.has_directive(before)
    and names.has_directive(quoted.cut('"').0)
}

// YAML escapes a quote by doubling it.
pub fn with_escapes(quoted: Str) -> Text {
  if quoted.contains(" ''") { quoted.replace("''", `\'`) } else { quoted }
}

// Where a value in single quotes ends. People often forget to escape the quotes of a keyword.
pub fn closing_quote(line: Str) -> Int? {
  var is_in_keyword = false, before: u8 = ' '
  for at, byte in line.bytes {
    if byte == '\'' and before != '\\' {
      begins_keyword = before == ' ' and line.get(at + 1) is some('a'..='z' | 'A'..='Z')
      if not is_in_keyword and not begins_keyword { return at }
      is_in_keyword = not is_in_keyword
    }

    before = byte
  }

  none
}

// What's left of a value with no quotes, without the options or the comment that follow it.
pub fn without_options(value: Str) -> Str {
  value.cut_text(" #").0.cut_text(" always;").0.cut_text(" env=").0
}
