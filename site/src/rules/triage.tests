import ./helpers { attribute_note, inline_message, report, shop, some_hash, violation_in }

const inline_cases: Str = embed "inline_cases.txt"

// The policies are written as in browser_cases.txt.
fn judged(policies: Str, text: Str) -> Judgment {
  judge(violation_in(text), helpers.policies_in_case(policies), shop)
}

fn added(judgment: Judgment) -> List<Text> {
  judgment.additions.map(((index, it)) => "{index} {it.kind.name} {it.entry}")
}

test "a row names the policies that block it and those that report it, and mends both" {
  found = judged(
    "img-src 'none' + default-src * + report-only default-src 'self' + default-src 'self'",
    report("img-src", "https://b.example/a.png"),
  )
  expect found.blockers == [0, 3] and found.reporters == [2] and found.can_tick()
  expect added(found) == [0, 2, 3].map(index => "{index} image https://b.example")
}

test "what's already allowed can't be ticked" {
  for (policies, text) in [
    ("default-src 'self'", report("img-src", "https://shop.example/go")),
    ("img-src 'none'", report("script-src", "eval")),
    ("script-src 'unsafe-inline'", inline_message("Executing inline script")),
    (
      "script-src {some_hash.replace("+", "-").replace("=", "")}",
      inline_message("Executing inline script"),
    ),
  ] {
    expect judged(policies, text) == Judgment {} and not judged(policies, text).can_tick()
  }
}

test "a row that can't be mended says why, and of which policy" {
  script = report("script-src-elem", "https://cdn.example/a.js")
  cases: List<(Text, Text, Obstacle)> = [
    ("default-src 'self'", report("script-src", "eval"), :needs_unsafe_keyword),
    ("default-src 'self'", report("script-src-elem", "inline"), :no_hash),
    ("default-src 'self'", report("script-src-attr", "inline"), :needs_unsafe_keyword),
    ("default-src 'self'", report("style-src-attr", "inline"), :needs_unsafe_keyword),
    (
      "default-src 'self'",
      inline_message("Applying inline style", note: attribute_note),
      :needs_unsafe_keyword,
    ),
    ("default-src 'self'", report("script-src-elem", "data"), :data_as_code),
    ("default-src 'self'", report("script-src-elem", "http://cdn.example/a.js"), :mixed_content),
    ("default-src 'self'", report("img-src", "https://a_b.example/"), :unlistable),
    ("default-src 'self'", report("img-src", "https://a;img-src/"), :unlistable),
    ("script-src 'nonce-abc' 'strict-dynamic'", script, :needs_trust),
    ("report-only script-src 'strict-dynamic'", script, :needs_trust),
    ("sandbox", script, :sandboxed),
    ("frame-src 'self'; sandbox", report("object-src", "https://a.example/a.pdf"), :sandboxed),
    ("default-src 'self'", report("object-src", "data"), :data_as_code),
    ("default-src 'self'", report("object-src", "http://a.example/a.pdf"), :mixed_content),
    (
      "frame-src 'self'; upgrade-insecure-requests",
      report("object-src", "http://a.example/a.pdf"),
      :mixed_content,
    ),
    ("sandbox", inline_message("Executing inline script"), :sandboxed),
  ]
  for (policy, text, obstacle) in cases {
    found = judged("font-src 'none' + {policy}", text)
    expect found.obstacles == [(1, obstacle)] and found.blockers + found.reporters == [1]
    expect not judged("default-src 'self' + {policy}", text).can_tick()
  }
}

test "a hash goes with scripts or stylesheets, and only where it's refused" {
  policies = "default-src 'self' + script-src 'unsafe-inline' + default-src 'strict-dynamic'"
  expect added(judged(policies, inline_message("Executing inline script")))
    == ["0 script {some_hash}", "2 script {some_hash}"]
  expect added(judged(policies, inline_message("Applying inline style")))
    == ["0 style {some_hash}", "2 style {some_hash}"]
}

test "an address that's tested before and after its upgrade has to get through both times" {
  video = report("media-src", "http://m.example:8080/a.mp4")
  expect added(judged("media-src 'none'", video))
    == ["0 media http://m.example:8080", "0 media https://m.example:8080"]

  found = judged("media-src 'none' + media-src http://m.example:8080", video)
  expect found.blockers == [0] and found.obstacles == [(1, :refused_once_upgraded)]
  expect judged("media-src 'none' + report-only media-src http://m.example:8080", video).can_tick()
}

test "plain inline code is allowed just where Chromium ran it" {
  inline_kinds = Kind.all.filter(kind => not kind.has_address)
  for line in inline_cases.lines().filter(it => not it.is_empty() and not it.starts_with("#")) {
    (outcomes, some(written)) = line.cut_text(" | ") else panic("a case has policies")
    policies = helpers.policies_in_case(written)
    ran = inline_kinds.map(kind => judge(Violation { kind }, policies, shop).blockers.is_empty())
    expect (line, ran) == (line, outcomes.words().list().map(outcome => outcome == "all"))
  }
}
