// Writes policies as text that reads back the same, for a tidy copy, a mend or a link.
import ./paste { Paste }
import ./paste/cutting
import ./policy { Delivery }
import ./warnings

// Wraps a policy's text in the header or the tag that delivers it.
pub fn delivered(text: Str, delivery: Delivery) -> Text {
  (before, after) = wrapping(text, delivery)
  before + escaped(text, delivery) + after
}

// What goes before a policy's text, and what goes after it.
pub fn wrapping(text: Str, delivery: Delivery) -> (Text, Text) {
  name = "Content-Security-Policy{if delivery.is_report_only { "-Report-Only" } else { "" }}"
  if delivery.is_meta_tag { return ("<meta http-equiv=\"{name}\" content=\"", "\">") }

  // A spare semicolon changes no policy. It stops a stray quote, variable or backslash from being
  // taken for a config's, or the header's name for a second header, when it's pasted back.
  is_plain =
    text.get(0) is some('a'..='z' | 'A'..='Z') and cutting.parts_of("{name}: {text}").size == 1
  start = if is_plain { "" } else { "; " }
  ("{name}: {start}", if text.ends_with("\\") { ";" } else { "" })
}

pub fn escaped(text: Str, delivery: Delivery) -> Text {
  if delivery.is_meta_tag { text.replace("&", "&amp;").replace("\"", "&quot;") } else { text }
}

// A paste that gives these policies and warnings again, and has nothing else.
pub fn written_out(found: Paste) -> Text {
  lines = found.policies.map(policy => delivered(policy.text(), policy.delivery))
  (lines + warnings.written_out(found.warnings)).join("\n")
}
