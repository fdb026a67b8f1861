// The change to a policy that would let a blocked request through.
import extra/code_view
import ../rules/kinds { Kind }
import ../rules/policy { Policy }
import ../rules/remedy { Effect, Remedy }
import ../rules/trial { Hearing }
import ../rules/upgrade { Transport }
import ./parts { Prose }

pub view Suggestion(policy: Policy, hearing: Hearing, transport: Transport) {
  found = remedy.for_hearing(hearing, transport) else return

  <div class="suggestion">
    <p><Prose text={advice(found)}/></p>
    if remedy.effect_of(found, policy, hearing.request) is some(effect)
        and caution(effect, hearing.request.kind) is some(text) {
      <p class="alert warning"><span><Prose text={text}/></span></p>
    }
    <code_view.Code
      text={found.directive.text()}
      title="Suggested directive"
      line_numbers={false}
      wrap={true}
    />
  </div>
}

fn advice(found: Remedy) -> Text {
  name = found.directive.name.text()
  fallback = found.copied_from else return "If you trust it, add `{found.added}` to `{name}`."
  "If you trust it, begin the policy with this `{name}`. It repeats what `{fallback.text()}` allowed, since it takes over from that completely."
}

// Returns none if the suggestion allows just what was asked about.
pub fn caution(effect: Effect, kind: Kind) -> Text? {
  others = plurals(effect.opened)
  place = match effect.breadth {
    :file => return if others.is_empty() {
      none
    } else {
      "This allows {others} from that file too."
    }
    :folder(address) => "in the folder `{address}`"
    :host(origin) => "on the host `{origin}`"
    :site => "on the site"
    :scheme(name) => "with the scheme `{name}:`"
  }

  "This allows every {kind.singular} {place}{if others.is_empty() { "" } else { ", and {others} too" }}."
}

pub fn plurals(kinds: [Kind]) -> Text { kinds.map(kind => kind.plural.lower_ascii()).join(" and ") }
