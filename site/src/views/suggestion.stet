// The change to a policy that would let a blocked request through.
import extra/code_view
import ../rules/notes
import ../rules/policy { Policy }
import ../rules/remedy
import ../rules/trial { Hearing }
import ../rules/upgrade { Transport }
import ./parts { Prose, Warning }
import ./wording/about_changes

// `hearings` are the policy's own.
pub view Suggestion(policy: Policy, hearings: [Hearing], transport: Transport) {
  request = hearings.first()?.request else return
  remedies = remedy.for_policy(hearings, transport)

  if remedies.is_empty() { return }

  <div class="suggestion">
    <p><Prose text={about_changes.advice(remedies)}/></p>
    for position, note in notes.on_suggestion(remedies, policy, request) key position {
      <Warning class="caution" text={about_changes.note(note)}/>
    }
    <code_view.Code
      text={remedies.map(found => found.directive.text()).join("; ")}
      title={if remedies.size == 1 { "Suggested directive" } else { "Suggested directives" }}
      line_numbers={false}
      wrap={true}
    />
  </div>
}
