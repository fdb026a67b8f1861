// Knows the lines of a server's config that look as if they gave a policy, and don't.
import ../names
import ../policy { Delivery }
import ./headers
import ./mentions

const word_ends = ascii_set(" \t(;")

// nginx writes $name, Apache ${name} or %{name}e, and Caddy {$name}.
const variable_marks: List<Text> = ["$", `%{`, `{`]

const name_wrappers = ascii_set("\"':")

// One of Apache's Header lines, for a policy's header. If it `overrides`, it may replace, change or
// remove what an earlier one gave.
pub data HeaderCommand { delivery: Delivery, overrides: Bool }

// Joins the next line on to a Header line that breaks off before the header's name.
pub fn with_commands_joined(lines: [Str]) -> List<Text> {
  var joined = List<Text>()
  for line in lines {
    if edit joined.last() is some(above) and breaks_off(above) {
      above = "{above.trim_suffix("\\")} {line.trim()}"
    } else {
      joined.push(line)
    }
  }

  joined
}

fn breaks_off(line: Str) -> Bool {
  words = (line.strip_suffix("\\") else return false).words_n(4)
  words.size < 4 and words.first()?.lower_ascii() == "header" and not line.has('-')
}

pub fn read_header_command(line: Str) -> HeaderCommand? {
  if not line.cut_in(word_ends).0.equals_no_case_ascii("header") { return none }
  words = line.words_n(5).map(word => word.lower_ascii())
  [_, verb, name, ..] = words.filter(word => word is not "always" | "onsuccess") else return none
  HeaderCommand {
    delivery: try headers.delivery_by(name.trim_chars(name_wrappers)),
    overrides: verb is "set" | "edit" | "edit*" | "unset",
  }
}

// `start` is in lowercase.
fn words_of_last_command(start: Str) -> List<Text> {
  command = start.cut_last(';').1 else start
  command.split_in(word_ends).map(word => Text(word))
}

// The words of a command, as far as where it names the policy's header.
fn command_words(line: Str) -> List<Text> {
  words_of_last_command(mentions.up_to_name(line) else return [])
}

// Whether a command such as add_header or Header names the policy's header.
pub fn acts_on_header(line: Str) -> Bool { command_words(line).any(is_about_headers) }

// Whether a command names the header, and gives a browser no policy of its own.
pub fn only_names_header(line: Str) -> Bool { command_words(line).any(sends_nothing) }

// Whether a line that begins so would do both of those, if it went on to name the header.
pub fn begins_command_that_sends_nothing(start: Str) -> Bool {
  words = words_of_last_command(mentions.up_to_name(start) else start.lower_ascii())
  words.any(is_about_headers) and words.any(sends_nothing)
}

// A word with a dash is likelier to be another header's name, as Access-Control-Expose-Headers is.
fn is_about_headers(word: Str) -> Bool { word.contains("header") and not word.has('-') }

// These unset a header, edit it, pass it on, add it to a request, or begin a comment.
fn sends_nothing(word: Str) -> Bool {
  word is "unset" | "more_clear_headers" | "header_remove" | "del-header"
    or word is "edit" | "edit*" | "proxy_set_header" | "requestheader"
    or word.ends_with("_hide_header")
    or word.ends_with("_pass_header")
    or word.starts_with("#")
}

pub fn sets_variable(line: Str) -> Bool {
  [first, name, ..] = line.words_n(3) else return false
  command = first.lower_ascii()
  command is "define" | "setenv" or (command == "set" and name.starts_with("$"))
}

// Whether a header's value is a variable, with no directive written beside it.
pub fn is_variable(value: Str) -> Bool {
  bare = value.cut_text(" #").0.trim_prefix("'").trim_prefix("\"").trim_start()
  variable_marks.any(mark => bare.starts_with(mark))
    and not bare.split_in(word_ends).any(names.starts_with_directive)
}

// Whether this is a command, and so no line of a bare policy. Any words before directives in
// quotes count as one.
pub fn is_command(line: Str) -> Bool {
  if line.cut_in(word_ends).0.lower_ascii() is "add_header" | "header" or sets_variable(line) {
    return true
  }

  (before, some(quoted)) = line.cut('"') else return false
  not before.is_empty()
    and not names.has_directive(before)
    and names.has_directive(quoted.cut('"').0)
}

// What's left of a value with no quotes, without the options or the comment that follow it.
pub fn without_options(value: Str) -> Str {
  value.cut_text(" #").0.cut_text(" always;").0.cut_text(" env=").0
}

pub fn has_comment(text: Str) -> Bool {
  [" ", "\t", ";"].any(gap => ["#", "//", "/*"].any(mark => text.contains(gap + mark)))
}
