import ./helpers { found_in, meta_tag }

test "a bare policy may be wrapped, or in quotes" {
  expect found_in("default-src 'self';\r\nimg-src a\n  https: data:")
    == ["default-src 'self'; img-src a https: data:"]
  expect found_in(`"img-src 'self'";`) == ["img-src 'self'"]
  expect found_in("scirpt-src a") == ["scirpt-src a"]
}

test "a comma or a blank line begins another policy" {
  expect found_in("img-src a, img-src b,\n\nimg-src c") == ["img-src a", "img-src b", "img-src c"]
}

test "with no status line or well-known header, a paragraph is a bare policy" {
  for text in [
    "default-src: 'self';\nreport-to: csp;\nreport-url: /r",
    "script-src\n  unsafe-inline\n  my-app:\n  a.example",
    "report-to\ncsp; img-src a",
  ] {
    expect found_in(text) == [text.words().list().join(" ")]
    expect found_in("HTTP/2 200\nserver: a\n\nPolicy:\n{text}") == found_in(text)
  }

  expect found_in("img-src a\nset-cookie: session=SECRET") == ["img-src a"]
  expect found_in("note: see Content-Security-Policy below") == []
}

test "other text has no policy" {
  expect found_in("") == []
  expect read_paste("hello there\n\nContent-Security-Policy:") == Paste { skipped: ["hello there"] }
}

test "a redirect's policy doesn't apply to the page that it leads to" {
  text = "HTTP/2 301\ncontent-security-policy: img-src a\n\nHTTP/2 200\ncontent-security-policy: img-src b"
  expect found_in(text) == ["img-src b"]
  expect read_paste(text).skipped == ["HTTP/2 301", "img-src a", "HTTP/2 200"]
  expect found_in(text.trim_prefix("HTTP/2 301")) == ["img-src b"]
}

test "a meta tag above a response still counts" {
  expect found_in("{meta_tag}\n\nHTTP/2 200\ncontent-security-policy: img-src *")
    == ["img-src 'none'", "img-src *"]
}

test "every sort of paste keeps its policy, in any order" (places: (u8, u8, u8, u8)) {
  pieces: List<(u8, Text, Text)> = [
    (places.0, "HTTP/2 200\ncontent-security-policy: font-src a", "font-src a"),
    (places.1, meta_tag, "img-src 'none'"),
    (places.2, `add_header Content-Security-Policy "media-src a";`, "media-src a"),
    (places.3, "frame-src a", "frame-src a"),
  ]
  shuffled = pieces.sorted_by(piece => piece.0)
  expect found_in(shuffled.map(piece => piece.1).join("\n\n")) == shuffled.map(piece => piece.2)
}

const scraps: List<Text> = [
  "Content-Security-Policy", "-Report-Only", ":", " ", "\n", "\"", "'", "<", ">", "<meta", "<!--",
  " content=", " http-equiv=", "img-src", ";", ",", "é", "\\", "add_header ", "<body>", "</body>",
  "<script>", "HTTP/2 200", "&#", "\r", "\u{feff}", `{`, "}", "[", "]", `"name":`, `"value":`, "$ ",
]

test "no jumble gives an empty policy or a panic" (picks: List<u8>) {
  text = picks.map(pick => scraps[pick % scraps.size]).join("")
  expect read_paste(text).policies.all(it => not it.directives.is_empty())
}
