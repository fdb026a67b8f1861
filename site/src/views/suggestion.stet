// The change to a policy that would let a blocked request through.
import extra/code_view
import ../rules/remedy { Remedy }
import ../rules/trial { Hearing }
import ../rules/upgrade { Transport }
import ./parts { Prose }

pub view Suggestion(hearing: Hearing, transport: Transport) {
  found = remedy.for_hearing(hearing, transport) else return

  <div class="suggestion">
    <p><Prose text={advice(found)}/></p>
    <code_view.Code
      text={found.directive.text()}
      title="Suggested directive"
      line_numbers={false}
      wrap={true}
    />
  </div>
}

fn advice(found: Remedy) -> Text {
  name = found.directive.name.text()
  fallback = found.copied_from else return "If you trust it, add `{found.added}` to `{name}`."
  "If you trust it, begin the policy with this `{name}`. It repeats what `{fallback.text()}` allowed, since it takes over from that completely."
}
