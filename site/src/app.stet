import icons { Icon }
import extra/code_view
import widgets/dialog
import widgets/tabs
import widgets/toasts
import ./reader
import ./rules/link
import ./session
import ./tester { Question }
import ./views/answer { Answer }
import ./views/directives { Directives }
import ./views/inputs { Inputs }
import ./views/mended_policies
import ./views/parts { Prose }
import ./views/question { QuestionForm }
import ./views/resources { Resources }
import ./views/violations { Violations }

// No link that needs a check is copied until that very text has been shown and agreed to.
claim before session.write_link(shared) {
  not link.needs_check(shared.pasted) or dialog.confirm(detail: shared.pasted) returned true
}

// Nothing else copies anything, but the button on a piece of code that's on the page.
claim never uses Clipboard.write except [session.write_link, code_view.Code, mended_policies.Mend]

table Panel  | label: Str {
  resources  | "By resource"
  tester     | "Test an address"
  directives | "By directive"
  violations | "Violations"
}

const variable_advice =
  "This page doesn't follow variables. Paste its value, or the response's headers."

const override_warning = "A later `Header set`, `edit` or `unset` in the config may replace or change a policy, so the server may send something else. Paste the response's headers to be sure."

const nonce_warning = "A nonce looks like a placeholder, so the server may send something else. A real nonce would turn `'unsafe-inline'` off, and one that's sent like this doesn't work. Paste the response's headers to be sure."

const ignored_tag_warning = "A browser ignores a policy's `<meta>` tag in this page, so it was skipped. It has to be in the `<head>`, above any element such as `<img>` or `<div>`, and outside `<noscript>` and `<template>`."

var panel = Panel.resources

fn open_tester(question: Question) {
  tester.set_question(question)
  @panel = :tester
  Window.focus("resource")
}

view Page() {
  <div class="page">
    <aside aria-label="Your policy"><Inputs/></aside>
    <main>
      if reader.has_ignored_tag { <Warning text={ignored_tag_warning}/> }
      if not reader.policies.is_empty() {
        <Panels/>
      } else if reader.has_variable {
        <OnlyVariable/>
      } else {
        <NoPolicy/>
      }
    </main>
    <toasts.ToastList/>
    <dialog.ConfirmDialog/>
  </div>
}

view Panels() {
  if reader.has_variable {
    <Warning text="Another policy is in a variable, and these answers leave it out. {variable_advice}"/>
  }
  if reader.has_override { <Warning text={override_warning}/> }
  if reader.has_nonce_placeholder { <Warning text={nonce_warning}/> }
  <tabs.Tabs
    id="panels"
    aria-label="Views"
    items={Panel.all}
    selected={@panel}
    on.select={@panel = value}
  >
    view label(each) { {each.label} }
  </tabs.Tabs>
  <tabs.Panel id="panels" class="stack panel">
    match @panel {
      :resources => <Resources on.test={open_tester(Question { ..tester.question, kind: value })}/>
      :directives => <Directives/>
      :violations => <Violations on.test={open_tester(value)}/>
      :tester => {
        <QuestionForm/>
        <Answer/>
      }
    }
  </tabs.Panel>
}

view Warning(text: Str) {
  <p class="alert warning" role="status"><span><Prose text={text}/></span></p>
}

view OnlyVariable() {
  <div class="empty">
    <Icon name={icons.variable}/>
    <h2>"The policy is in a variable"</h2>
    <p>{variable_advice}</p>
  </div>
}

view NoPolicy() {
  <div class="empty">
    <Icon name={icons.clipboard_paste}/>
    <h2>
      if reader.pasted.is_blank() {
        "Paste a policy to begin"
      } else {
        "There's no policy in that text"
      }
    </h2>
    <p>"A policy looks like " <code>"default-src 'self'; img-src *"</code> "."</p>
    <p>"To get your site's, paste all that " <code>"curl -I https://your.site"</code> " prints."</p>
  </div>
}
