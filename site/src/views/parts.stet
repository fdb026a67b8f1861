// Small views that several panels share.
import ../rules/review { Finding, Review }
import ./wording/about_policies

table Mark  | label: Str    | tone: Literal {
  plain     | "In effect"   | "success"
  redundant | "Redundant"   | "warning"
  ignored   | "Ignored"     | "danger"
  slip      | "Likely slip" | "primary"
}

fn mark_for(finding: Finding) -> Mark {
  if finding.slip is not none { return :slip }
  if finding.status.is_redundant() { return :redundant }
  if finding.status.is_ignored() { :ignored } else { :plain }
}

// Draws whatever is between backticks as code. A view has only the sentences that are written in
// its markup. Any that a function, a table or a constant gives is in wording/, by its subject.
pub view Prose(text: Str) {
  for index, piece in text.split_text("`") key index {
    if index % 2 == 1 { <code>{piece}</code> } else { {piece} }
  }
}

pub view Warning(text: Str, ...p) {
  <p class="alert warning" ...><span><Prose text={text}/></span></p>
}

// A directive's entries, and a note for each that doesn't do what it seems to.
pub view Entries(findings: [Finding]) {
  <div class="entries">
    for index, finding in findings key index {
      <code class="entry" data-mark={mark_for(finding)}>{finding.text}</code>
    }
  </div>
  for index, finding in findings.filter(each => each.is_notable()) key index {
    <Note mark={mark_for(finding)}><Prose text={about_policies.finding(finding)}/></Note>
  }
}

pub view IgnoredDirective(review: Review) {
  <Note mark={:ignored}>
    <del><code>{review.directive.text()}</code></del> " "
    <Prose text={about_policies.standing(review.standing)}/>
  </Note>
}

view Note(mark: Mark, children: view()) {
  <p class="note"><b class={mark.tone}>{mark.label}</b> " " <span>children()</span></p>
}

// How many notes of each sort a policy has. An ignored directive counts once.
pub view Tally(reviews: [Review]) {
  live marks = reviews.flat_map(marks_in)

  for mark in Mark.all if mark != :plain and @marks.has(mark) {
    <small class="tally {mark.tone}">"{mark.label}: {@marks.count(each => each == mark)}"</small>
  }
}

fn marks_in(review: Review) -> List<Mark> {
  if review.standing == :in_force { review.findings.map(mark_for) } else { [:ignored] }
}

pub view PolicyName(index: Int, is_report_only: Bool) {
  <span class="badge hue-{index % 6 + 1}">
    "Policy {index + 1}" if is_report_only { ", report only" }
  </span>
}
