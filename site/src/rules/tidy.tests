import ./helpers { shop }
import ./kinds { Kind }
import ./overview
import ./policy { Policy, read_policy }
import ./verdict

fn tidied(untidy: Policy) -> Text { tidy_copy(untidy, review.review_policy(untidy, shop)).text() }

test "what's redundant, repeated or meaningless goes" {
  untidy =
    read_policy("img-src 'none' a.example https: HTTPS:; font-src 'nonce-a'; img-src *; sandbox")
  expect tidied(untidy) == "img-src https:; font-src 'none'; sandbox"
}

test "mistakes stay, and so does what older browsers need" {
  for text in [
    `script-src 'nonce-{placeholder}'; scirpt-src a`,
    "img-src 'self' script-src 'self' 'unsafe-eval'",
    "script-src 'nonce-a' 'strict-dynamic' https: 'unsafe-inline'",
    "child-src a; frame-src a; worker-src a",
  ] {
    expect tidied(read_policy(text)) == text
  }
}

test "a tidied policy decides everything as it did before" (
  picks: List<(u8, List<u8>)>,
  has_trusted_types: Bool,
) {
  before = helpers.policy_from(picks)
  after = read_policy(tidied(before))

  // The proofs stop at the copy's directives, so its text has to read back as just those.
  expect after == tidy_copy(before, review.review_policy(before, shop))
  for request in helpers.sample_requests() {
    expect verdict.ruling(after, request) == verdict.ruling(before, request)
  }

  for kind in Kind.all {
    expect overview.reach(after, kind, shop, has_trusted_types)
      == overview.reach(before, kind, shop, has_trusted_types)
  }
}

test "a hash isn't dropped for one with too much padding" {
  text = "script-src 'sha256-abc==' 'sha256-abc='"
  expect tidied(read_policy(text)) == text
}

test "'trusted-types-eval' stays, since another policy may require Trusted Types" {
  expect tidied(read_policy("script-src 'self' 'self' 'trusted-types-eval'"))
    == "script-src 'self' 'trusted-types-eval'"
}
