// Finds the meta tags in pasted HTML, which may have headers or a config below it.
import html { Tag }
import ./headers { Line }
import ./names
import ./policy { Delivery }

// A tag, a comment or a whole closed element, with any policy that it delivers.
pub data Piece { text: Text, policy: (Delivery, Text)? = none }

// Nothing in one of these is a policy. A browser doesn't obey a meta tag in the body.
const closed_elements: List<Text> = ["script", "style", "title", "body"]

pub fn begins_on(line: Line) -> Bool {
  lower = line.text.lower_ascii()
  (before, some(_)) = lower.cut('<') else return false
  if before.is_empty() { return true }
  if line.is_other_header() or before.contains(headers.policy_header) { return false }
  if names.has_directive(before) { return false }
  lower.contains("<meta")
    or lower.contains("<!--")
    or closed_elements.any(name => lower.contains("<{name}>") or lower.contains("<{name} "))
}

// Reads as far as the first line that ends outside any piece, and counts the line breaks before it.
pub fn read_pieces(source: Str) -> (List<Piece>, Int) {
  var page = html.tokenizer(source), pieces = List<Piece>(), start = 0
  while page.next() is some(token) {
    if token is :text(_) {
      if source[start..page.position].has('\n') { break }
    } else if token is :start(tag) {
      // A paste may stop partway through a page, and go on with something else.
      if closed_elements.has(tag.name) and has_end_tag(source[start..], tag.name) {
        while page.next() is some(inner) and inner != :end(tag.name) {}
      }

      pieces.push(Piece { text: source[start..page.position], policy: policy_in(tag) })
    } else {
      pieces.push(Piece { text: source[start..page.position] })
    }

    start = page.position
  }

  (pieces, source[..start].count("\n"))
}

fn has_end_tag(source: Str, name: Str) -> Bool {
  source.contains("</{name}") or source.contains("</{name.upper_ascii()}")
}

fn policy_in(tag: Tag) -> (Delivery, Text)? {
  if tag.name != "meta" { return none }
  delivery = try headers.delivery_by(try tag.get("http-equiv"))
  (Delivery { ..delivery, is_meta_tag: true }, tag.get("content") else "")
}
