// The change to a policy that would let a blocked request through.
import extra/code_view
import ../rules/kinds { Kind }
import ../rules/policy { Policy }
import ../rules/remedy { Effect, Remedy }
import ../rules/trial { Hearing }
import ../rules/upgrade { Transport }
import ./parts { Prose }

pub const frames_note =
  "This opens frames too, since an object that isn't a picture is also tested as a frame."

// `hearings` are the policy's own.
pub view Suggestion(policy: Policy, hearings: [Hearing], transport: Transport) {
  request = hearings.first()?.request else return
  remedies = remedy.for_policy(hearings, transport)
  first = remedies.first() else return

  <div class="suggestion">
    <p><Prose text="If you trust it, {remedies.map(advice).join(" Also ")}"/></p>
    if remedy.effect_of(first, policy, request) is some(effect)
        and caution(effect, request.kind) is some(text) {
      <p class="alert warning"><span><Prose text={text}/></span></p>
    }
    if request.kind == :object and remedies.any(found => found.directive.name == :frame_src) {
      <p class="alert warning">{frames_note}</p>
    }
    <code_view.Code
      text={remedies.map(found => found.directive.text()).join("; ")}
      title={if remedies.size == 1 { "Suggested directive" } else { "Suggested directives" }}
      line_numbers={false}
      wrap={true}
    />
  </div>
}

fn advice(found: Remedy) -> Text {
  name = found.directive.name.text()
  fallback = found.copied_from else return "add `{found.added}` to `{name}`."
  "begin the policy with this `{name}`. It repeats what `{fallback.text()}` allowed, since it takes over from that completely."
}

// Returns none if the suggestion allows just what was asked about.
pub fn caution(effect: Effect, kind: Kind) -> Text? {
  others = plurals(effect.opened)
  place = match effect.breadth {
    :file => return if others.is_empty() {
      none
    } else {
      "This allows {others} from that file too."
    }
    :folder(address) => "in the folder `{address}`"
    :host(origin) => "on the host `{origin}`"
    :site => "on the site"
    :scheme(name) => "with the scheme `{name}:`"
  }

  "This allows every {kind.singular} {place}{if others.is_empty() { "" } else { ", and {others} too" }}."
}

pub fn plurals(kinds: [Kind]) -> Text { kinds.map(kind => kind.plural.lower_ascii()).join(" and ") }
