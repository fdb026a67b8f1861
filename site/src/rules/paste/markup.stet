// Finds the meta tags in pasted HTML, which may have headers or a config below it.
import html { Tag, Token }
import ../names
import ../policy { Delivery }
import ./excerpt { Excerpt }
import ./headers { Line }

// Nothing in one of these is a policy. A browser doesn't obey a meta tag in the body.
const closed_elements: List<Text> = ["script", "style", "title", "body"]

// Any other element ends a page's head. A second <html> or <head> makes no element.
const head_elements: List<Text> = [
  "base", "link", "meta", "noscript", "script", "style", "template", "title", "html", "head",
]

// These change what a later tag does.
const settings: List<Text> = ["head", "noscript", "template"]

type Head = unseen | open | ended

// How far a page has got, which decides whether a browser obeys its next tag.
pub type Page {
  head: Head = :unseen,
  is_in_noscript: Bool = false,
  open_templates: Int = 0,
  pub readonly has_ignored_tag: Bool = false,
}

pub fn Page.new() -> Page { Page {} }

fn Page.is_inert(self) -> Bool { @is_in_noscript or @open_templates > 0 }

// Gives the token's policy, if it has one that a browser obeys.
fn Page.read(edit self, token: Token) -> (Delivery, Text)? {
  match token {
    :end("noscript") => @is_in_noscript = false
    _ if @is_in_noscript => {}  // While scripts are on, all that's in one is text.
    :end("template") if @open_templates > 0 => @open_templates -= 1
    :start(tag) if tag.name == "noscript" => @is_in_noscript = true
    :start(tag) if tag.name == "template" => @open_templates += 1
    _ if @is_inert() => {}
    :start(tag) if tag.name == "head" and @head == :unseen => @head = :open
    :start(tag) if @head == :open and not head_elements.has(tag.name) => @head = :ended
    else => {}
  }

  :start(tag) = token else return none
  found = try policy_in(tag)
  if @head != :ended and not @is_inert() { return found }
  @has_ignored_tag = true
  none
}

// Where any tag could matter, one that follows a template's text has to be seen too.
pub fn Page.goes_on_to(self, line: Line) -> Bool {
  (@head == :open or @is_inert())
    and line.text.has('<')
    and not line.is_other_header()
    and not headers.is_named_in(line.text)
    and not line.looks_like_policy()
}

pub fn begins_on(line: Line) -> Bool {
  if not line.text.has('<') { return false }
  lower = line.text.lower_ascii()
  before = lower.cut('<').0
  if before.is_empty() { return true }
  if line.is_other_header() or before.contains(headers.policy_header) { return false }
  if names.has_directive(before) { return false }
  lower.contains("<meta")
    or lower.contains("<!--")
    or (closed_elements + settings).any(
      name => lower.contains("<{name}>") or lower.contains("<{name} ")
    )
}

// Reads as far as the first line that ends outside any excerpt, and counts the line breaks before
// it.
pub fn Page.read_excerpts(edit self, source: Str) -> (List<Excerpt>, Int) {
  var tokens = html.tokenizer(source), excerpts = List<Excerpt>(), start = 0
  while tokens.next() is some(token) {
    if token is :text(_) {
      (text, below) = source[start..tokens.position].cut('\n')
      if headers.is_named_in(text) { excerpts.push(Excerpt { text: text.trim() }) }
      if below is not none { break }
    } else {
      policy = @read(token)

      // A paste may stop partway through a page, and go on with something else.
      if token is :start(tag)
          and closed_elements.has(tag.name)
          and has_end_tag(source[start..], tag.name) {
        while tokens.next() is some(inner) and inner != :end(tag.name) { _ = @read(inner) }
      }

      excerpts.push(Excerpt { text: source[start..tokens.position], policy })
    }

    start = tokens.position
  }

  (excerpts, source[..start].count("\n"))
}

fn has_end_tag(source: Str, name: Str) -> Bool {
  source.contains("</{name}") or source.contains("</{name.upper_ascii()}")
}

fn policy_in(tag: Tag) -> (Delivery, Text)? {
  if tag.name != "meta" { return none }
  delivery = try headers.delivery_by(try tag.get("http-equiv"))
  (Delivery { ..delivery, is_meta_tag: true }, try tag.get("content"))
}
