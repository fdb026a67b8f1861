import ./helpers { image_report, report, shop }

fn rows_in(text: Str) -> List<Text> {
  read_pile(text, shop).rows.map(row => "{row.id} ×{row.count}")
}

fn skips_in(text: Str) -> List<Skip> { read_pile(text, shop).skipped.map(it => it.reason) }

const image_row = "image https://b.example/a.png ×1"

test "rows ignore queries, and go by their counts and then by first appearance" {
  text = [
    report("script-src-elem", "https://cdn.example/js/a.js?v=1"),
    report("img-src", "https://img.example/1.png?t=SECRET"),
    report("img-src", "HTTPS://ann:SECRET@IMG.example:443/%31.png#SECRET"),
    report("img-src", "data"),
    report("img-src", "https://img.example/2.png"),
    report("worker-src", "blob"),
    report("font-src", "https://img.example/2.png"),
  ].join("\n")
  expect rows_in(text) == [
    "image https://img.example/1.png ×2",
    "script https://cdn.example/js/a.js ×1",
    "image data: ×1",
    "image https://img.example/2.png ×1",
    "worker blob: ×1",
    "font https://img.example/2.png ×1",
  ]
  expect skips_in(text) == [] and rows_in("") == [] and skips_in(" [ ]\n[\n") == []
}

test "a kind's data: addresses share a row, and so do its blob: ones" {
  blocked = ["data", "data:,a", "data://a.example/b", "blob", "blob:https://shop.example/1"]
  expect rows_in(blocked.map(it => report("img-src", it)).join(""))
    == ["image data: ×3", "image blob: ×2"]
}

test "the directive gives the kind" {
  for (directive, blocked, kind) in [
    ("script-src", "data", "script"),
    ("style-src", "data", "style"),
    ("style-src-elem", "data", "style"),
    ("frame-src", "data", "frame"),
    ("connect-src", "data", "connection"),
    ("media-src", "data", "media"),
    ("manifest-src", "data", "manifest"),
    ("object-src", "data", "object"),
    ("form-action", "data", "form"),
    ("base-uri", "data", "base"),
    ("script-src", "eval", "eval"),
    ("script-src", "inline", "inline_script"),
    ("script-src-elem", "inline", "inline_script"),
    ("script-src-attr", "inline", "event_handler"),
    ("style-src-elem", "inline", "inline_style"),
    ("style-src-attr", "inline", "style_attribute"),
  ] {
    expect read_pile(report(directive, blocked), shop).rows.map(it => it.violation.kind.name)
      == [kind]
  }
}

test "the violated directive counts only if there's no effective one" {
  for (directives, row) in [
    (`"violated-directive":"img-src 'self'"`, image_row),
    (`"effective-directive":"","violated-directive":"img-src"`, image_row),
    (`"violated-directive":"font-src *","effective-directive":"img-src"`, image_row),
  ] {
    expect rows_in(image_report().replace(`"effective-directive":"img-src"`, directives)) == [row]
  }
}

test "what's skipped is listed with its reason, and costs the next line nothing" {
  cases: List<(Text, Skip)> = [
    (report("script-src-elem", "chrome-extension"), :extension),
    (report("script-src-elem", "moz-extension://abc/a.js"), :extension),
    (report("worker-src", "blob:chrome-extension://abc/1"), :extension),
    (report("frame-ancestors", "https://shop.example/"), :ancestor),
    (report("default-src", "https://a.example/x"), :unclear_kind),
    (report("child-src", "https://a.example/x"), :unclear_kind),
    (report("script-src-attr", "https://a.example/x"), :unclear_kind),
    (report("img-src", "inline"), :unclear_kind),
    (report("script-src", "wasm-eval"), :unclear_kind),
    (report("require-trusted-types-for", "trusted-types-sink"), :unclear_kind),
    (image_report().replace("shop.example/cart", "other.example/"), :other_site),
    (image_report().replace("shop.example", "shop.example:8443"), :other_site),
    (image_report().replace("shop.example", "shop.example@other.example"), :other_site),
    (image_report().replace("https://shop", "http://shop"), :other_site),
    (image_report().replace("https://shop.example/cart", "about"), :other_site),
    (`{"type":"deprecation","body":{}}`, :unreadable),
    ("POST /r {image_report()}", :unreadable),
  ]
  for (line, reason) in cases {
    found = read_pile("{line}\n{image_report()}", shop)
    expect found.skipped == [Skipped { text: line, reason }]
    expect rows_in("{line}\n{image_report()}") == [image_row]
  }
}

test "an address is never taken for a path, a whole scheme or a wildcard" {
  for blocked in [
    "", "self", "about", "about:blank", "/a.png", "b.example/a.png", "https", "https:", "https:a",
    "https://", "https:///a.png", "https://*.example/", "https://é.example/", "file:///a.png",
  ] {
    expect (blocked, skips_in(report("img-src", blocked))) == (blocked, [Skip.unclear_address])
  }
}

test "a report that's cut short anywhere is skipped, and its neighbors count" {
  whole = report("font-src", `https://a.example/"}]\`)
  for size in 1..whole.size {
    cut = whole[..size]
    for text in [
      "{cut}\n{image_report()}",
      "{image_report()}\n{cut}",
      "[\n{cut},\n{image_report()}\n]",
      "[{image_report()},{cut}",
    ] {
      expect (text, rows_in(text), skips_in(text)) == (text, [image_row], [Skip.unreadable])
    }
  }
}

test "a list's other items are skipped one by one" {
  expect rows_in("[null, [{image_report()}], \"a\"]") == [image_row]
  expect read_pile("[null, [{image_report()}], \"a\"]", shop).skipped.map(it => it.text)
    == ["null", `"a"`]
}

test "a damaged report costs a list on one line nothing else" {
  damaged = image_report().replace(`"blocked-uri"`, `"blocked-uri":1,"blocked-uri"`)
  text = "[{damaged},{image_report()},\{\"a\"},{image_report()}]"
  expect rows_in(text) == ["image https://b.example/a.png ×2"]
  expect read_pile(text, shop).skipped.map(it => it.text) == [damaged, `{"a"}`]
}

test "brackets that nest for thousands of lines don't stall the reading" {
  text = "\{\"a\":\n".repeat(50_000) + "{image_report()}\n" + "x}\n".repeat(50_000)
  expect rows_in(text) == [image_row]
}

type Shape = one_line | indented | alone_in_list | newer

table Gap | text: Str {
  nothing | ""
  space   | " "
  comma   | ","
  line    | "\n"
  windows | ",\r\n\r\n"
}

test "reports count alike in any shape, in a list or not" (
  sent: List<(u8, Shape)>,
  gap: Gap,
  is_list: Bool,
) {
  addresses = sent.map(((pick, _)) => "https://h{pick % 4}.example/")
  items = List.filled_by(sent.size, at => {
    plain = report("img-src", "{addresses[at]}?q=\"\{[\\")
    match sent[at].1 {
      :one_line => plain
      :indented => json.pretty(plain)
      :alone_in_list => "[{plain}]"
      :newer => json.fill(
        `{"type":"csp-violation","url":"https://shop.example/","body":{"effectiveDirective":"img-src","blockedURL":?}}`,
        addresses[at],
      )
    }
  })

  text = if is_list { "[{items.join(gap.text)}]" } else { items.join(gap.text) }
  var expected = List<Text>()
  for count in reverse 1..=sent.size {
    for each in Set.of(addresses) {
      if addresses.count(it => it == each) == count { expected.push("image {each} ×{count}") }
    }
  }

  expect rows_in(text) == expected and skips_in(text) == []
}

test "any text can be read" (text: Text) {
  expect rows_in("{text}\n\n{image_report()}").has(image_row)
}
