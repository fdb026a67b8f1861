// Knows the lines of a server's config that look as if they gave a policy, and don't.
import ./headers

const word_ends = ascii_set(" \t(")

pub fn unsets_header(line: Str) -> Bool {
  lower = line.lower_ascii()
  (before, some(_)) = lower.cut_text(headers.policy_header) else return false
  command = before.cut_last(';').1 else before
  command.split_in(word_ends).any(word => {
    word is "unset" | "more_clear_headers" | "header_remove" | "del-header"
      or word.ends_with("_hide_header")
  })
}
