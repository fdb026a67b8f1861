import ./paste { Paste }
import ./policy
import ./writing

test "any warnings are given again by the text that's written for them" (picks: List<Warning>) {
  nonce = if picks.has(:nonce_placeholder) { "$id" } else { "abc" }
  found = Paste {
    policies: [policy.read_policy("script-src 'nonce-{nonce}'")],
    warnings: Set.of(picks),
  }

  again = paste.read_paste(writing.written_out(found))
  expect again.policies == found.policies and again.warnings == found.warnings
}
