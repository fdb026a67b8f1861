// Each policy as it's mended for the ticked violations.
import extra/viewer_parts
import ../checklist
import ../reader
import ../rules/mend { Mended }
import ../rules/notes
import ../session
import ./parts { PolicyName, Warning }
import ./wording/about_changes

pub view Mends() {
  <section class="mends" aria-labelledby="mends">
    <header class="row">
      <h2 id="mends">"Mended policies"</h2>
      <button
        class="primary end"
        disabled={checklist.ticked.is_empty()}
        on.click={session.use_mended()}
      >
        "Use these policies"
      </button>
    </header>
    <label>
      <input
        type="checkbox"
        checked={checklist.uses_wildcards}
        on.change={checklist.set_uses_wildcards(checked)}
      />
      "Use wildcards"
    </label>
    for index, mended in checklist.mended key index { <Mend index={index} mended={mended}/> }
  </section>
}

view Mend(index: Int, mended: Mended) {
  <div class="mend">
    <viewer_parts.Frame>
      <viewer_parts.Bar>
        <h3>
          <PolicyName index={index} is_report_only={mended.policy.delivery.is_report_only}/>
          if mended.changes.is_empty() { " is unchanged" } else { " with its additions marked" }
        </h3>
        <viewer_parts.CopyButton
          text={() => mended.text_to_copy()}
          label="Copy policy {index + 1}"
          is_short={true}
        />
      </viewer_parts.Bar>
      <pre class="code" tabindex="0">
        for position, part in mended.marked() key position {
          match part.mark {
            :plain => "{part.text}"
            :new_name => <b>{part.text}</b>
            :added => <ins>{part.text}</ins>
          }
        }
      </pre>
    </viewer_parts.Frame>
    if mended.changes.any(change => change.copied_from is not none) {
      <p class="copied">
        "A directive whose name is in bold is new, and repeats what its fallback allowed."
      </p>
    }
    for position, note in notes.on_mend(mended, reader.site) key position {
      <Warning class="caution" text={about_changes.note(note)}/>
    }
  </div>
}
