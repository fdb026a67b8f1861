import ./helpers { inline_message, mended_by, report, shop, some_hash }

fn texts(pasted: Str, violations: [Text]) -> List<Text> {
  mended_by(pasted, violations)
    .map(it => if it.changes.is_empty() { "unchanged" } else { it.policy.text() })
}

fn script(address: Str) -> Text { report("script-src-elem", address) }
fn image() -> Text { report("img-src", "https://b.example/a.png") }

test "new directives come first, sorted, and each copies the policy as it was pasted" {
  violations = [
    script("https://cdn.example/js/a.js?v=1"),
    report("worker-src", "blob"),
    report("img-src", "https://img.example/1.png"),
    report("img-src", "data"),
    report("img-src", "https://img.example/2.png"),
  ]
  expect texts("default-src 'self'; report-uri /r", violations) == [
    "img-src 'self' data: https://img.example; script-src 'self' https://cdn.example/js/a.js; worker-src 'self' blob:; default-src 'self'; report-uri /r",
  ]
}

test "only the policies that refuse a row change" {
  expect texts(
    "img-src 'none'; img-src c.example, default-src *, default-src 'self' 'unsafe-inline'",
    [image()],
  )
    == [
      "img-src https://b.example; img-src c.example",
      "unchanged",
      "img-src 'self' https://b.example; default-src 'self' 'unsafe-inline'",
    ]
}

test "no policy changes for a row that one of them can't allow" {
  expect texts("default-src 'self', script-src 'nonce-abc' 'strict-dynamic'", [
    script("https://cdn.example/a.js"),
  ]) == ["unchanged", "unchanged"]
}

test "everything else stays as it's written" {
  expect texts("bogus 1; IMG-SRC z.example z.example 'typo'; font-src 'none'; img-src 'none'", [
    image(),
  ])
    == [
      "bogus 1; IMG-SRC z.example z.example 'typo' https://b.example; font-src 'none'; img-src 'none'",
    ]
  expect texts("default-src 'none'; img-src ‘self’", [image()])
    == ["img-src https://b.example; default-src 'none'; img-src ‘self’"]
}

test "a hash goes where a script or a stylesheet would" {
  (code, style) =
    (inline_message("Executing inline script"), inline_message("Applying inline style"))
  expect texts("default-src 'self', script-src 'unsafe-inline'", [code])
    == ["script-src 'self' {some_hash}; default-src 'self'", "unchanged"]
  expect texts("script-src-elem 'self'; script-src 'unsafe-inline'", [
    script("https://c.example/a"),
    code,
  ]) == ["script-src-elem 'self' {some_hash} https://c.example/a; script-src 'unsafe-inline'"]
  expect texts("default-src 'strict-dynamic' 'unsafe-inline'", [style])
    == ["style-src {some_hash}; default-src 'strict-dynamic' 'unsafe-inline'"]
}

test "an address adds one entry, whatever it holds" {
  pasted = "script-src 'self'; worker-src 'none'"
  expect texts(pasted, [script("https://cdn.example/a.js;img-src *")])
    == ["script-src 'self' https://cdn.example/a.js%3Bimg-src%20*; worker-src 'none'"]
  expect texts(pasted, [script("https://cdn.example/a%2C 'unsafe-eval'\"<")])
    == ["script-src 'self' https://cdn.example/a%2C%20%27unsafe-eval%27%22%3C; worker-src 'none'"]
}

test "a folder leaves out its files, in either order" {
  both: List<Text> = [script("https://cdn.example/js/a.js"), script("https://cdn.example/js/")]
  for violations in [both, both.reversed()] {
    expect texts("script-src 'self'; worker-src 'none'", violations)
      == ["script-src 'self' https://cdn.example/js/; worker-src 'none'"]
  }
}
