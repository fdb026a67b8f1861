// All that the person has typed, taken as one value that can be replaced, kept or shared.
import browser
import json { Json }
import router
import widgets/dialog
import widgets/toasts
import ./examples { Example }
import ./mender
import ./reader
import ./rules/link
import ./rules/paste { Paste }
import ./tester { Question }

const storage_key = "work"

data Work { site: Text = "", pasted: Text = "", question: Question = Question {} }
Work is Json

var has_restored = false

live work = Work { site: reader.site_text, pasted: reader.pasted, question: tester.question }
pub live is_clear = @work == Work {}

fn show(next: Work) {
  reader.set_site(next.site)
  reader.set_pasted(next.pasted)
  tester.set_question(next.question)
}

action replace_work(next: Work, notice: Text) {
  overlap if running

  previous = @work
  if next == previous { return }
  show(next)
  if not await toasts.show_with_button(notice, "Undo") { return }

  // Whatever was typed while the toast was showing gets an Undo of its own.
  if @work == next { show(previous) } else { replace_work(previous, "Restored your earlier work.") }
}

pub fn clear() { replace_work(Work {}, "Cleared.") }

pub fn open_example(example: Example) {
  question = Question { kind: example.kind, address: example.address }
  replace_work(
    Work { site: example.site, pasted: example.pasted, question },
    "Opened “{example.title}”.",
  )
}

pub fn use_mended() {
  pasted =
    link.written_out(Paste { ..reader.found, policies: mender.mended.map(each => each.policy) })
  replace_work(Work { ..@work, pasted }, "Put the mended policies in the policy box.")
}

fn read_work(text: Str) -> Work? {
  found = try json.try_decode<Work>(text)
  if found.question.kind.has_address { found } else { none }
}

// Each tab keeps its own work over a reload, so that two policies can be read side by side.
task keep_work {
  restart on @work

  if @has_restored { _ = Storage.set(:session, storage_key, json.encode(@work)) }
}

// What's copied is what was shown, even if the work changes while the question is open.
pub fn copy_link() {
  shared = for_link(@work)
  if link.needs_check(shared.pasted) {
    has_agreed = await dialog.confirm(
      "Check this text for secrets. Some of it can't be read as a policy, and the link will hold it all.",
      detail: shared.pasted,
      accept: "Copy anyway",
      decline: "Cancel",
      is_destructive: true,
    )
    if not has_agreed { return }
  }

  await write_link(shared)
}

fn for_link(typed: Work) -> Work { Work { ..typed, pasted: link.policy_text(typed.pasted) } }

// A link has the work in its fragment, which a browser never sends to the server.
fn write_link(shared: Work) {
  if await Clipboard.write("{window.origin}/#{fragment_for(shared)}") {
    toasts.show("Copied a link to this policy and test.", kind: :success)
  } else {
    toasts.show("This browser wouldn't copy the link.", kind: :error)
  }
}

fn fragment_for(shared: Work) -> Text { json.encode(shared).percent_encode() }

task restore_or_open_link {
  restart on router.fragment()

  if not @has_restored and read_work(Storage.get(:session, storage_key) else "") is some(kept) {
    show(kept)
  }

  @has_restored = true
  if router.fragment().is_empty() { return }

  if read_work(router.fragment()) is some(shared) {
    replace_work(shared, "Opened a shared policy.")
  } else {
    toasts.show("That link is damaged, so its policy wasn't opened.", kind: :error, duration: 0s)
  }

  // If the link stayed in the address, a reload would undo any changes made since.
  router.replace("/")
}
