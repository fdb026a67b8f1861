import ./helpers { shop }
import ./paste

const inline_cases: Str = embed "inline_cases.txt"

fn row_for(text: Str, kind: Kind) -> Row { row_of(paste.read_paste(text).policies, kind) }

fn row_of(policies: [Policy], kind: Kind) -> Row {
  row(kind, policies, policies.map(each => review.review_policy(each, shop)), shop)
}

test "a directive reaches as far as its widest entry that counts" {
  expect row_for("img-src 'self' data:", :image).reach == :listed
  expect row_for("img-src 'self' https:", :image).reach == :any_host
  expect row_for("img-src 'unsafe-inline'", :image).reach == :blocked
  expect row_for("img-src 'self'", :font).reach == :unrestricted
  expect row_for("script-src https: 'nonce-a' 'strict-dynamic'", :script).reach == :marked
  expect row_for("script-src https: 'nonce-a' 'strict-dynamic'", :worker).reach == :trusted
  expect row_for("script-src *; sandbox", :script).reach == :blocked
}

test "inline code needs a keyword, a nonce or a hash" {
  expect row_for("default-src *", :inline_script).reach == :blocked
  expect row_for("default-src 'unsafe-inline'", :event_handler).reach == :all_allowed
  expect row_for("default-src 'unsafe-inline'", :eval).reach == :blocked
  expect row_for("default-src 'unsafe-eval'", :eval).reach == :all_allowed
  expect row_for("default-src 'unsafe-inline' 'nonce-a'", :inline_style).reach == :marked
  expect row_for("default-src 'unsafe-inline' 'nonce-a'", :style_attribute).reach == :blocked
  expect row_for("default-src 'sha256-abc'", :event_handler).reach == :blocked
  expect row_for("default-src 'sha256-abc' 'unsafe-hashes'", :event_handler).reach == :marked
}

test "a row has the reach of the strictest policy that's enforced" {
  expect row_for("img-src *, img-src 'self', font-src 'none'", :image).reach == :listed
  expect row_for("Content-Security-Policy-Report-Only: img-src 'none'", :image).reach
    == :unrestricted
}

test "a row lists an ignored directive only if the fallbacks get that far" {
  text = "default-src a; default-src b; img-src c; img-src d"
  expect row_for(text, :image).treatments[0].ignored.map(it => it.directive.text()) == ["img-src d"]
  expect row_for(text, :font).treatments[0].ignored.map(it => it.directive.text())
    == ["default-src b"]
}

table outcome(summary: Reach) -> Text {
  :unrestricted or :all_allowed => "all"
  :blocked                      => "none"
  else                          => summary.name
}

test "the rows for inline code agree with Chromium" {
  cases = inline_cases.lines().filter(line => not line.is_empty() and not line.starts_with("#"))
  inline_kinds = Kind.all.filter(kind => not kind.has_address)
  for line in cases {
    written = line.split_text(" | ")[1]
    policies = helpers.policies_in_case(written)
    outcomes = inline_kinds.map(kind => outcome(row_of(policies, kind).reach))
    expect "{outcomes.join(" ")} | {written}" == line
  }

  expect cases.size > 50
}

test "a policy's row says that all is blocked unless something does get through" (
  picks: List<(u8, List<u8>)>,
) {
  policies = [helpers.policy_from(picks)]
  requests = helpers.sample_requests()
  for kind in [Kind.script, :style, :image, :frame, :worker] {
    lets_one_through =
      requests.any(request => request.kind == kind and verdict.is_allowed(policies, request))
    expect (row_of(policies, kind).reach == :blocked) == not lets_one_through
  }
}

test "allowing WebSockets anywhere doesn't allow scripts from any host" {
  expect row_for("default-src 'self' wss:", :connection).reach == :any_host
  expect row_for("default-src 'self' wss:", :script).reach == :listed
}

test "a row says any host exactly when a stranger's is allowed" (picks: List<(u8, List<u8>)>) {
  generated = helpers.policy_from(picks)
  for kind in Kind.all.filter(it => it.has_address) {
    schemes: List<Text> = if kind == :connection { ["https", "wss"] } else { ["https"] }
    allows_stranger = schemes.any(
      scheme => verdict.ruling(generated, helpers.request(kind, "{scheme}://stranger.test"))
        == :listed
    )

    // Where only their test as a frame limits objects, a stranger's picture is allowed.
    is_only_framed = kind == :object
      and kinds.governor(generated, :object) is none
      and kinds.governor(generated, :frame) is not none
    expect (row_of([generated], kind).reach == :any_host) == (allows_stranger or is_only_framed)
  }
}

test "'trusted-types-eval' alone lets no eval through" {
  expect row_for("script-src 'self' 'trusted-types-eval'", :eval).reach == :blocked
}
