// The lines that are skipped whatever they hold. Each also ends any policy or quote above it.

// A printout has the first two. The rest are found as a line is cut, by prefixes.stet and
// cutting.stet.
pub type Aside =
  | prompt     // What was typed at a shell.
  | curl_note  // What curl -v says for itself.
  | cut_json   // A log's line whose JSON is cut short.
  | comment    // The comment after a line's header, if that names another.
  | leftover   // A part of a line that gives no policy.

const user_ends = ascii_set("@ \t/:;'\"<\{")

// Among a response's headers, curl -v prints notes of its own, and the request that it sent.
const curl_marks: List<Text> = ["* ", "> ", `{ [`, `} [`]

// Says which of a printout's lines are asides.
pub fn in_printout(printout: [Text]) -> List<Aside?> {
  is_from_curl = printout.any(printed => printed.starts_with("< "))
  var found = List<Aside?>(), is_in_command = false
  for printed in printout {
    is_typed = is_in_command or is_prompt(printed.trim())
    is_note = is_from_curl and curl_marks.any(mark => printed.starts_with(mark))
    found.push(if is_typed { :prompt } else if is_note { :curl_note } else { none })

    // A backslash carries a command on to the next line.
    is_in_command = is_typed and printed.ends_with("\\")
  }

  found
}

// An entry can only have an @ after a colon, a slash or a quote, so user@host is never one.
pub fn is_prompt(line: Str) -> Bool {
  user = line.cut_in(user_ends).0
  line == "$" or line.starts_with("$ ") or (not user.is_empty() and line.get(user.size) == '@')
}
