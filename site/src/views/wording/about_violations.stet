// The sentences about violations, and why one is skipped or can't be ticked.
import ../../rules/triage { Obstacle }
import ../../rules/violation { Skip, Violation }
import ./about_policies

pub table skip_reason(reason: Skip) -> Str {
  :unreadable      => "Not a whole report or a message about a policy"
  :other_site      => "Not from your site's origin"
  :extension       => "A browser extension's address"
  :ancestor        => "About another page that frames yours"
  :unclear_kind    => "The kind of resource is unclear"
  :unclear_address => "The address is missing or can't be used"
}

pub fn detail_of(violation: Violation) -> Text {
  violation.target?.text() else violation.hash else ""
}

pub fn name_of(violation: Violation) -> Text {
  "{violation.kind.singular} {detail_of(violation)}".trim()
}

pub fn listed(policies: [Size]) -> Text {
  numbers = policies.map(index => "{index + 1}")
  if numbers.size == 1 { return "policy {numbers[0]}" }
  "policies {numbers[..numbers.size - 1].join(", ")} and {numbers[numbers.size - 1]}"
}

// `policies` have the obstacle.
pub fn why_not(policies: [Size], reason: Obstacle, violation: Violation) -> Text {
  "Can't be ticked, because of {listed(policies)}. {obstacle(reason, violation)}"
}

table obstacle(reason: Obstacle, violation: Violation) -> Text {
  :sandboxed             | _ => about_policies.sandbox(violation.kind)
  :needs_trust           | _ => "`'strict-dynamic'` turns off every address, so the script needs a nonce or a hash."
  :mixed_content         | _ => "It's mixed content, which a browser won't load into an https page, whatever the policy says."
  :data_as_code          | _ => "Allowing `data:` would let anyone who can inject a tag run any code."
  :unlistable            | _ => "No entry can name that host."
  :refused_once_upgraded | _ => "It would be refused there once it's upgraded to https. Load it by https instead."
  :needs_unsafe_keyword  | _ => "No hash or address is enough for this, and the page never offers an unsafe keyword."
  :no_hash               | _ => "The violation has no hash. Chromium's console message usually has one, so paste that."
}
