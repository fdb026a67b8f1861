// Each policy as it's mended for the ticked violations.
import extra/viewer_parts
import ../mender
import ../reader
import ../rules/mend { Mended }
import ../rules/notes { Note }
import ../session
import ./parts { PolicyName, Prose }
import ./suggestion

pub view Mends() {
  <section class="mends" aria-labelledby="mends">
    <header class="row">
      <h2 id="mends">"Mended policies"</h2>
      <button
        class="primary end"
        disabled={mender.ticked.is_empty()}
        on.click={session.use_mended()}
      >
        "Use these policies"
      </button>
    </header>
    <label>
      <input
        type="checkbox"
        checked={mender.uses_wildcards}
        on.change={mender.set_uses_wildcards(checked)}
      />
      "Use wildcards"
    </label>
    for index, mended in mender.mended key index { <Mend index={index} mended={mended}/> }
  </section>
}

view Mend(index: Int, mended: Mended) {
  <div class="mend">
    <viewer_parts.Frame>
      <viewer_parts.Bar>
        <h3>
          <PolicyName index={index} is_report_only={mended.policy.delivery.is_report_only}/>
          if mended.changes.is_empty() { " is unchanged" } else { " with its additions marked" }
        </h3>
        <viewer_parts.CopyButton
          text={() => mended.text_to_copy()}
          label="Copy policy {index + 1}"
          is_short={true}
        />
      </viewer_parts.Bar>
      <pre class="code" tabindex="0">
        for position, piece in mended.marked() key position {
          match piece.mark {
            :plain => "{piece.text}"
            :new_name => <b>{piece.text}</b>
            :added => <ins>{piece.text}</ins>
          }
        }
      </pre>
    </viewer_parts.Frame>
    if mended.changes.any(change => change.copied_from is not none) {
      <p class="copied">
        "A directive whose name is in bold is new, and repeats what its fallback allowed."
      </p>
    }
    for position, note in notes.notes_on(mended, reader.site) key position {
      <p class="alert warning"><span><Prose text={sentence(note)}/></span></p>
    }
  </div>
}

fn sentence(note: Note) -> Text {
  match note {
    :wide(kind, effect) => suggestion.caution(effect, kind) else panic("it's wider than a file")
    :files([file], opened) => "This allows {suggestion.plurals(opened)} from `{file}` too."
    :files(files, opened) => "This allows {suggestion.plurals(opened)} from the {files.size.with_commas()} added script files too."
    :hashes(count, opened) => {
      others = suggestion.plurals(opened).replace("scripts", "script files")
      "This allows {others} with {if count == 1 { "the" } else { "an" }} added hash too."
    }
    :frames => suggestion.frames_note
    :objects => "This may allow objects too, if they were only refused as frames."
    :speculation_rules => "This allows inline speculation rules too, since Chromium reads `'inline-speculation-rules'` from the new `script-src` and not from `default-src`."
    :wildcard(kind, entry) => "`{entry}` also allows {suggestion.plurals([kind])} from hosts that you didn't tick. On a shared domain, those may be strangers'."
  }
}
