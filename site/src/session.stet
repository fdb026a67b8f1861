// All that the person has typed, taken as one value.
import widgets/toasts
import ./examples { Example }
import ./reader
import ./tester { Question }

data Work { site: Text = "", pasted: Text = "", question: Question = Question {} }

live work = Work { site: reader.site_text, pasted: reader.pasted, question: tester.question }
pub live is_clear = @work == Work {}

fn show(next: Work) {
  reader.set_site(next.site)
  reader.set_pasted(next.pasted)
  tester.set_question(next.question)
}

action replace_work(next: Work, notice: Text) {
  overlap if running

  previous = @work
  if next == previous { return }
  show(next)
  if await toasts.show_with_button(notice, "Undo") { show(previous) }
}

pub fn clear() { replace_work(Work {}, "Cleared.") }

pub fn open_example(example: Example) {
  question = Question { kind: example.kind, address: example.address }
  replace_work(
    Work { site: example.site, pasted: example.pasted, question },
    "Opened “{example.title}”.",
  )
}
