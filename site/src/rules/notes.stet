// What a suggestion or a mend allows beyond what it was made for.
import ./address { Address }
import ./kinds { Kind }
import ./mend { Change, Mended }
import ./pattern
import ./policy { Policy }
import ./remedy { Effect, Remedy }
import ./review { Reading }
import ./source { Source }
import ./verdict { Request }
import ./wildcards

// `opened` has the kinds that these entries allow too, besides the one that they were added for.
pub type Note =
  | wide(kind: Kind, effect: Effect)
  | files(entries: List<Text>, opened: List<Kind>)
  | hashes(count: Int, opened: List<Kind>)
  | speculation_rules
  | frames
  | objects
  | wildcard(kind: Kind, entry: Text)

// `remedies` are those that one policy needs for the request.
pub fn on_suggestion(remedies: [Remedy], policy: Policy, request: Request) -> List<Note> {
  notes = remedies
    .filter_map(found => remedy.effect_of(found, policy, request))
    .filter(effect => effect.breadth != :file or not effect.opened.is_empty())
    .map(effect => Note.wide(request.kind, effect))
  if remedies.any(found => found.opens_frames) { notes + [Note.frames] } else { notes }
}

pub fn on_mend(mended: Mended, site: Address) -> List<Note> {
  notes = mended.changes.flat_map(change => on_change(change, mended.policy))
  if mended.opens_frames { return [Note.frames] + notes }
  if may_open_objects(mended, site) { [Note.objects] + notes } else { notes }
}

// An entry for frames also lets in any object that was only refused as a frame.
fn may_open_objects(mended: Mended, site: Address) -> Bool {
  frames = mended.changes.first_where(change => change.kind == :frame) else return false
  index = kinds.governor(mended.policy, :object) else return true
  governor = mended.policy.directives[index]
  if governor.name == frames.copied_from { return false }

  listed = governor.entries.filter_map(entry => pattern.pattern_of(entry.source, site))
  frames.added
    .filter_map(entry => pattern.pattern_of(entry.source, site))
    .any(added => listed.any(other => added.may_overlap(other)))
}

fn on_change(change: Change, mended: Policy) -> List<Note> {
  var notes = List<Note>()
  if change.kind is :script | :worker {
    // Every address counts for the same kinds that a star would.
    opened = kinds_served(:star, change, mended).filter(kind => kind != change.kind)
    var files = List<Text>()
    for entry in change.added {
      if entry.source is :hash(_) { continue }
      match remedy.breadth_of(entry) {
        :file => files.push(entry.text)
        breadth => notes.push(:wide(change.kind, Effect { breadth, opened }))
      }
    }

    if not files.is_empty() and not opened.is_empty() { notes.push(:files(files, opened)) }
  }

  for entry in change.added {
    if wildcards.is_wildcard(entry.source) { notes.push(:wildcard(change.kind, entry.text)) }
  }

  hashes = change.added.filter(entry => entry.source is :hash(_))
  if hashes.first() is some(hash) {
    opened = kinds_served(hash.source, change, mended)
      .filter(kind => kind is not :inline_script | :inline_style)
    if not opened.is_empty() { notes.push(:hashes(hashes.size, opened)) }
  }

  // Chromium doesn't read this keyword from default-src, so the copy turns it on.
  if change.kind == :script
      and change.copied_from is not none
      and change.directive.has(:keyword(:inline_speculation_rules)) {
    notes.push(:speculation_rules)
  }

  notes
}

// The kinds that an added entry lets through. Another change may have taken one over.
fn kinds_served(entry: Source, change: Change, mended: Policy) -> List<Kind> {
  Kind.all.filter(kind => {
    index = kinds.governor(mended, kind) else return false
    mended.directives[index].name == change.directive.name
      and not verdict.is_sandboxed(mended, kind)
      and Reading(mended.directives[index], kind).is_allowed_by(entry)
  })
}
