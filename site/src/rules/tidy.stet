// Writes a policy again without the parts that do nothing.
import ./policy { Delivery }
import ./review { Finding, Review }

// A mistake stays, since only its author knows what it should have said. So does whatever an older
// browser relies on.
pub fn tidy_text(reviews: [Review]) -> Text {
  reviews.filter(review => review.standing != :repeated).map(tidy_directive).join("; ")
}

fn tidy_directive(review: Review) -> Text {
  // After a missing semicolon, entries that look needless were meant for another directive.
  if review.findings.is_empty() or review.findings.any(finding => finding.slip is not none) {
    return review.directive.text()
  }

  kept = review.findings.filter(finding => not can_go(finding)).map(finding => finding.text)
  "{review.directive.spelling} {if kept.is_empty() { "'none'" } else { kept.join(" ") }}"
}

fn can_go(finding: Finding) -> Bool {
  finding.status.is_redundant() or finding.status is :none_among_others | :meaningless_here
}

// Wraps a policy's text in the header or the tag that delivers it.
pub fn delivered(text: Str, delivery: Delivery) -> Text {
  name = "Content-Security-Policy{if delivery.is_report_only { "-Report-Only" } else { "" }}"
  if not delivery.is_meta_tag { return "{name}: {text}" }
  content = text.replace("&", "&amp;").replace("\"", "&quot;")
  "<meta http-equiv=\"{name}\" content=\"{content}\">"
}
