import icons { Icon }
import extra/code_view
import widgets/dialog
import widgets/tabs
import widgets/toasts
import ./reader
import ./rules/link
import ./session
import ./tester { Question }
import ./views/answer { Answer }
import ./views/directives { Directives }
import ./views/inputs { Inputs }
import ./views/mended_policies
import ./views/parts { Warning }
import ./views/question { QuestionForm }
import ./views/resources { Resources }
import ./views/violations { Violations }
import ./views/wording/about_inputs

// No link that needs a check is copied until that very text has been shown and agreed to.
claim before session.write_link(shared) {
  not link.needs_check(shared.pasted) or dialog.confirm(detail: shared.pasted) returned true
}

// Nothing else copies anything, but the button on a piece of code that's on the page.
claim never uses Clipboard.write except [session.write_link, code_view.Code, mended_policies.Mend]

table Panel  | label: Str {
  resources  | "By resource"
  tester     | "Test an address"
  directives | "By directive"
  violations | "Violations"
}

var panel = Panel.resources

fn open_tester(question: Question) {
  tester.set_question(question)
  @panel = :tester
  Window.focus("resource")
}

view Page() {
  <div class="page">
    <aside aria-label="Your policy"><Inputs/></aside>
    <main>
      for warning in reader.warnings_shown {
        <Warning role="status" text={about_inputs.warning(warning)}/>
      }
      if not reader.policies.is_empty() {
        <Panels/>
      } else if reader.has_variable {
        <OnlyVariable/>
      } else {
        <NoPolicy/>
      }
    </main>
    <toasts.ToastList/>
    <dialog.ConfirmDialog/>
  </div>
}

view Panels() {
  <tabs.Tabs
    id="panels"
    aria-label="Views"
    items={Panel.all}
    selected={@panel}
    on.select={@panel = value}
  >
    view label(each) { {each.label} }
  </tabs.Tabs>
  <tabs.Panel id="panels" class="stack panel">
    match @panel {
      :resources => <Resources on.test={open_tester(Question { ..tester.question, kind: value })}/>
      :directives => <Directives/>
      :violations => <Violations on.test={open_tester(value)}/>
      :tester => {
        <QuestionForm/>
        <Answer/>
      }
    }
  </tabs.Panel>
}

view OnlyVariable() {
  <div class="empty">
    <Icon name={icons.variable}/>
    <h2>"The policy is in a variable"</h2>
    <p>{about_inputs.variable_advice}</p>
  </div>
}

view NoPolicy() {
  <div class="empty">
    <Icon name={icons.clipboard_paste}/>
    <h2>
      if reader.pasted.is_blank() {
        "Paste a policy to begin"
      } else {
        "There's no policy in that text"
      }
    </h2>
    <p>"A policy looks like " <code>"default-src 'self'; img-src *"</code> "."</p>
    <p>"To get your site's, paste all that " <code>"curl -I https://your.site"</code> " prints."</p>
  </div>
}
