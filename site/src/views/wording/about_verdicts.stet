// The sentences about the test of an address.
import ../../rules/address { Address }
import ../../rules/kinds { Exemption }
import ../../rules/pattern { Part, Pattern }
import ../../rules/trial { Clue, Hearing, Trial, Way }
import ../../rules/upgrade { Transport }
import ../../rules/verdict { Request }
import ./about_policies

pub fn headline(held: Trial) -> Text {
  subject = "This {held.sent.kind.singular}"
  if held.blockers.is_empty() {
    if held.transport == :mixed_content {
      return "{subject} passes the policy, but is mixed content"
    }

    return if held.has_refusal() {
      "{subject} is allowed, but reported"
    } else {
      "{subject} is allowed"
    }
  }

  if held.hearings.size == 1 { return "{subject} is blocked" }
  "{subject} is blocked by {held.blockers.map(index => "policy {index + 1}").join(" and ")}"
}

// Returns none unless the request is tested in two ways.
pub fn both_ways(held: Trial) -> Text? {
  if not held.ways.has(:as_frame) { return none }
  rule = "An object that isn't a picture has to be allowed both as an object and as a frame."
  failed = held.ways.filter(way => held.is_blocked(way))
  if failed.is_empty() { rule } else { "It's blocked{failed.map(tested_as).join(" and")}. {rule}" }
}

// This goes after a verb, as in "blocks it as a frame".
pub table tested_as(way: Way) -> Text {
  :only      => ""
  :as_object => " as an object"
  :as_frame  => " as a frame"
}

pub table transport(way: Transport) -> Text? {
  :as_typed               => none
  :upgraded_by_policy     => "`upgrade-insecure-requests` makes the address secure before it's tested."
  :upgraded_by_browser    => "On an https page, a browser upgrades this to https before it's tested."
  :blocked_before_upgrade => "Chromium tests this before it would upgrade it to https, so the address has to be allowed as it's written."
  :mixed_content          => "A browser won't load an insecure address into an https page, whatever the policy says."
}

pub table exemption(reason: Exemption) -> Str {
  :blank_page  => "Nothing is fetched for an `about:` page, so no policy blocks it."
  :inline_code => "A `javascript:` address counts as an inline script, so see that row under By resource."
}

pub fn ruling(hearing: Hearing) -> Text {
  kind = hearing.request.kind
  name = hearing.governor?.name.text() else ""
  match hearing.ruling {
    :unrestricted => "No directive limits {kind.plural.lower_ascii()}."
    :sandboxed => about_policies.sandbox(kind)
    :by_nonce => "Its nonce is listed in `{name}`, so its address doesn't matter."
    :by_hash => "Its integrity hashes are all listed in `{name}`, so its address doesn't matter."
    :by_trust => "`'strict-dynamic'` in `{name}` lets a running script add it, from any address."
    :needs_trust => "`'strict-dynamic'` turns off every address in `{name}`. A script needs a listed nonce or hash, or has to be added by a running script."
    :not_listed if hearing.comparisons.is_empty() => "`{name}` allows no address at all."
    :not_listed => "No entry of `{name}` matches it."
    :listed => {
      matches = hearing.comparisons.filter(comparison => comparison.failed.is_empty())
      "It matches {matches.map(comparison => "`{comparison.entry}`").join(" and ")} in `{name}`."
    }
  }
}

pub fn clue(found: Clue, request: Request) -> Text {
  match found {
    :replaced(fallback) =>
      "`{fallback.text()}` would allow it, but a more specific directive replaces that completely."
    :ignored(name, standing) =>
      "An ignored `{name.text()}` would allow it. {about_policies.standing(standing)}"
    :unreadable(entry, flaw) =>
      "`{entry}` can't be read, so it allows nothing. {about_policies.flaw(flaw)}"
    :bare_domain(entry) =>
      "`{entry}` matches only subdomains, and never `{request.target.host}` itself."
    :subdomain(entry) => "`{entry}` matches one host, and none of its subdomains."
    :missing_slash(entry) =>
      "`{entry}` names one file. With a `/` at its end, it would be a folder."
    :one_part_differs(entry, part) => "`{entry}` differs only in its {part.name}."
  }
}

pub fn actual(target: Address, part: Part) -> Text {
  text = match part {
    :scheme => target.scheme
    :host => target.host
    :port => target.port_in_use().map(port => "{port}") else ""
    :path => target.path
  }

  if text.is_empty() { "none" } else { text }
}

pub fn wanted(pattern: Pattern, part: Part) -> Text {
  match part {
    :scheme => pattern.schemes.join(", ")
    :host => match pattern.host {
      :any_host => "any"
      :subdomains_of(domain) => "under {domain}"
      :exactly(name) => name
    }
    :port => match pattern.port {
      :any_port => "any"
      :usual => "default"
      :number(port) => "{port}"
    }
    :path if pattern.path is "" | "/" => "any"
    :path if pattern.path.ends_with("/") => "in {pattern.path}"
    :path => "just {pattern.path}"
  }
}
