// All that the person has typed, taken as one value that can be replaced, kept or shared.
import browser
import json { Json }
import router
import widgets/dialog
import widgets/toasts
import ./checklist
import ./examples { Example }
import ./packing
import ./reader
import ./rules/link
import ./rules/paste { Paste }
import ./rules/writing
import ./tester { Question }

const storage_key = "work"

// The violations may be megabytes, so each part of the checklist is kept in a slot of its own,
// and isn't written again when something else changes.
table Slot   | key: Str {
  violations | "violations"
  ticks      | "ticks"
  wildcards  | "wildcards"
}

// A link holds this part. It has no place for violations, which have visitors' tokens in them, or
// for ticks and wildcards, which nobody else may choose for you.
data Shared { site: Text = "", pasted: Text = "", question: Question = Question {} }
Shared is Json

data Work {
  shared: Shared = Shared {},
  violations: Text = "",
  ticks: Set<Text> = Set(),
  uses_wildcards: Bool = false,
}

var has_restored = false
var last_offered = Map<Slot, Text>()  // What the storage was last asked to keep.
var unkept = Set<Slot>()

live shareable = Shared { site: reader.site_text, pasted: reader.pasted, question: tester.question }

live work = Work {
  shared: @shareable,
  violations: checklist.pasted,
  ticks: checklist.ticks,
  uses_wildcards: checklist.uses_wildcards,
}

pub live is_clear = @work == Work {}

pub live would_lose_violations = not @unkept.is_empty()

fn show(next: Work) {
  reader.set_site(next.shared.site)
  reader.set_pasted(next.shared.pasted)
  tester.set_question(next.shared.question)
  checklist.set_pasted(next.violations)
  checklist.set_ticks(copy next.ticks)
  checklist.set_uses_wildcards(next.uses_wildcards)
}

action replace_work(next: Work, notice: Text) {
  overlap if running

  previous = @work
  if next == previous { return }
  show(next)
  if not await toasts.show_with_button(notice, "Undo") { return }

  // Whatever was typed while the toast was showing gets an Undo of its own.
  if @work == next { show(previous) } else { replace_work(previous, "Restored your earlier work.") }
}

pub fn clear() { replace_work(Work {}, "Cleared.") }

pub fn open_example(example: Example) {
  question = Question { kind: example.kind, address: example.address }
  replace_work(
    Work { shared: Shared { site: example.site, pasted: example.pasted, question } },
    "Opened “{example.title}”.",
  )
}

pub fn use_mended() {
  pasted = writing.written_out(Paste {
    ..reader.found,
    policies: checklist.mended.map(each => each.policy),
  })

  replace_work(
    Work { ..@work, shared: Shared { ..@shareable, pasted } },
    "Put the mended policies in the policy box.",
  )
}

fn read_shared(text: Str) -> Shared? {
  found = try json.try_decode<Shared>(text)
  if found.question.kind.has_address { found } else { none }
}

// Each tab keeps its own work over a reload, so that two policies can be read side by side.
task keep_work {
  restart on @shareable, @has_restored

  if @has_restored {
    _ = Storage.set(:session, storage_key, json.encode(@shareable))
  }
}

task keep_checklist {
  run while @has_restored
  restart on checklist.pasted, checklist.ticks, checklist.uses_wildcards

  for slot in Slot.all {
    text = text_of(slot)
    if @last_offered.get(slot) == text { continue }
    @last_offered[slot] = text
    keep(slot, text)
  }
}

action keep(slot: Slot, text: Text) {
  restart if running for slot

  if await packing.keep(slot.key, text) { @unkept.swap_remove(slot) } else { @unkept.add(slot) }
}

// An empty text takes no room, and leaves no key.
fn text_of(slot: Slot) -> Text {
  match slot {
    :violations => checklist.pasted
    :ticks => checklist.ticks.keys().join("\n")
    :wildcards => if checklist.uses_wildcards { "on" } else { "" }
  }
}

fn restore() {
  shared = read_shared(Storage.get(:session, storage_key) else "") else return
  violations = await packing.kept(Slot.violations.key) else ""
  ticks = await packing.kept(Slot.ticks.key) else ""
  uses_wildcards = await packing.kept(Slot.wildcards.key) is not none
  show(Work {
    shared,
    violations,
    ticks: Set.of(ticks.lines().map(id => Text(id))),
    uses_wildcards,
  })
}

// What's copied is what was shown, even if the work changes while the question is open.
pub fn copy_link() {
  shared = for_link(@shareable)
  if link.needs_check(shared.pasted) {
    has_agreed = await dialog.confirm(
      "Check this text for secrets. Some of it can't be read as a policy, and the link will hold it all.",
      detail: shared.pasted,
      accept: "Copy anyway",
      decline: "Cancel",
      is_destructive: true,
    )
    if not has_agreed { return }
  }

  await write_link(shared)
}

fn for_link(typed: Shared) -> Shared {
  pasted = link.policy_text(typed.pasted)
  address = link.resource_text(typed.question.address, typed.site, pasted)
  Shared {
    site: link.site_text(typed.site),
    pasted,
    question: Question { ..typed.question, address },
  }
}

// A link has the work in its fragment, which a browser never sends to the server.
fn write_link(shared: Shared) {
  if await Clipboard.write("{window.origin}/#{fragment_for(shared)}") {
    toasts.show("Copied a link to this policy and test.", kind: :success)
  } else {
    toasts.show("This browser wouldn't copy the link.", kind: :error)
  }
}

fn fragment_for(shared: Shared) -> Text { json.encode(shared).percent_encode() }

task restore_or_open_link {
  restart on router.fragment()

  if not @has_restored { await restore() }

  @has_restored = true
  if router.fragment().is_empty() { return }

  if read_shared(router.fragment()) is some(shared) {
    replace_work(Work { shared }, "Opened a shared policy.")
  } else {
    toasts.show("That link is damaged, so its policy wasn't opened.", kind: :error, duration: 0s)
  }

  // If the link stayed in the address, a reload would undo any changes made since.
  router.replace("/")
}
