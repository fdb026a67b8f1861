fn asks(pasted: Str) -> Bool { needs_check(policy_text(pasted)) }

test "anything unknown or unreadable needs a check, wherever it is" {
  for text in [
    "defualt-src 'self'",
    "img-src 'slef'",
    "img-src *; img-src TOKEN=SECRET",
    "img-src *, font-src a; TOKEN=SECRET",
    "Content-Security-Policy-Report-Only: img-src ‘self’",
    `<meta http-equiv="Content-Security-Policy" content="frame-ancestors ann:SECRET">`,
    "script-src 'nonce-$id'",
    "upgrade-insecure-requests SECRET",
    "sandbox allow-forms TOKEN=SECRET",
    "report-uri /r\n% curl -H 'Authorization: Bearer SECRET'",
  ] {
    expect (text, asks(text)) == (text, true)
  }
}

test "other mistakes need none, and nor do a directive's own words or what's skipped" {
  for text in [
    "",
    "img-src * a.example; img-src b.example",
    "img-src self 'none' 'unsafe-eval'; prefetch-src *; referrer no-referrer",
    "report-uri /r?a=b; report-to csp_1; sandbox allow-forms; upgrade-insecure-requests",
    "require-trusted-types-for 'script'; trusted-types a#b 'allow-duplicates'; webrtc 'block'",
    "plugin-types application/x-a+xml",
    "add_header Content-Security-Policy $csp;\n\nimg-src *\n$ export TOKEN=SECRET",
  ] {
    expect (text, asks(text)) == (text, false)
  }
}

test "an address keeps the rest as it was typed, wherever that reads the same" {
  for (typed, expected) in [
    ("/a.js?v=1", "/a.js"),
    ("cdn.example/vue@3/it's%2F.js#a", "cdn.example/vue@3/it's%2F.js"),
    ("'//bob:pw@cdn.example'", "//cdn.example"),
    ("data:image/png;base64,AA==", "data:image/png;base64,AA=="),
    ("?page=2", "https://shop.example/cart"),
    ("bob@localhost:3000/a", "https://localhost:3000/a"),
    ("mailto:bob@b.example?subject=a", "mailto:"),
    ("bob:pw@cdn.example/a", "user:"),
    ("bob:p/w#@cdn.example/a", "user:"),
    ("app:pw@cdn.example/a", "app:"),
    ("*.cdn.example?a", ""),
  ] {
    expect resource_text(typed, "shop.example/cart?a", "img-src app:") == expected
  }
}

test "a site that can't be read is left out, and a path on it isn't" {
  expect site_text("https://ann:pw@shop.example:port") == ""
  expect resource_text("/a.js?v=1", "my shop", "") == "/a.js"
  expect resource_text("?v=1", "my shop", "") == ""
}
