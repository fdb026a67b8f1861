import test_tabs { BrowserTab, becomes_true, css, open_tab }
import ./helpers { copied_link, doubtful_paste, frames_note, object_policies, open_with }
import ./rules/helpers as samples { attribute_note, image_report, inline_message, report, tiles }

with test_tabs

const box = "Reports and console messages"

const allow_image = "Allow image https://b.example/a.png"

fn open_violations(policy: Str, lines: [Text]) -> BrowserTab {
  tab = open_with(policy)
  tab.click("Violations")
  tab.paste(box, lines.join("\n"))
  tab
}

fn open_reports() -> BrowserTab {
  open_violations("default-src 'self'; report-uri /r", [
    report("script-src-elem", "https://cdn.example/js/a.js?v=1"),
    report("img-src", "https://img.example/1.png?t=SECRET"),
    report("img-src", "https://img.example/1.png"),
    report("img-src", "data"),
    report("img-src", "https://img.example/2.png"),
    report("worker-src", "blob"),
  ])
}

fn open_console_messages() -> BrowserTab {
  open_violations("Content-Security-Policy-Report-Only: default-src 'self'", [
    `cart:12 Loading the stylesheet 'https://fonts.example/css?family=A' violates the following Content Security Policy directive: "default-src 'self'". Note that 'style-src-elem' was not explicitly set, so 'default-src' is used as a fallback. The action has been blocked.`,
    `[Report Only] Refused to connect to 'wss://live.example/s' because it violates the following Content Security Policy directive: "connect-src 'none'".`,
    "GET https://shop.example/favicon.ico 404 (Not Found)",
    `[{"type":"csp-violation","body":{"documentURL":"https://shop.example/","effectiveDirective":"frame-src","blockedURL":"https://video.example"}}]`,
  ])
}

fn total(tab: BrowserTab) -> Text { tab.texts(css(".total")).join("") }

fn shown(tab: BrowserTab) -> List<Text> { tab.texts(css(".mend pre")) }

fn notes_in(tab: BrowserTab) -> List<Text> { tab.texts(css(".mend .alert")) }

// The rows and their ticks.

test "the rows are counted and judged, and none starts ticked" {
  set_time_limit(120s)
  tab = open_reports()
  expect tab.texts(css(".resource")) == [
    "Images https://img.example/1.png", "Scripts https://cdn.example/js/a.js", "Images data:",
    "Images https://img.example/2.png", "Workers blob:",
  ]
  expect tab.texts(css(".count")) == ["2", "1", "1", "1", "1"]
  expect tab.texts(css(".outcome")) == List.filled(5, Text("Blocked by policy 1"))
  expect total(tab) == "6 violations in 5 rows, 0 ticked"
    and tab.count(css(".resource :checked")) == 0
  tab.click("Tick all")
  expect total(tab) == "6 violations in 5 rows, 5 ticked"
    and tab.count(css(".resource :checked")) == 5
  tab.click("Untick all")
  expect tab.count(css(".resource :checked")) == 0
}

test "messages and reports are judged by my policies, and the rest is listed" {
  set_time_limit(120s)
  tab = open_console_messages()
  expect tab.texts(css(".outcome")) == List.filled(3, Text("Only reported, by policy 1"))
  tab.click("Skipped 1 line of the violations")
  expect tab.texts(css(".skipped h3, .skipped pre")) == [
    "Not a whole report or a message about a policy",
    "GET https://shop.example/favicon.ico 404 (Not Found)",
  ]
}

test "a row names each policy that refuses it" {
  set_time_limit(120s)
  tab = open_violations(
    "img-src 'none', img-src *, img-src a, img-src b\n\nContent-Security-Policy-Report-Only: img-src c",
    [image_report()],
  )
  expect tab.texts(css(".outcome")) == ["Blocked by policies 1, 3 and 4, and reported by policy 5"]
}

test "a row that can't be ticked says why" {
  set_time_limit(120s)
  tab = open_violations("default-src 'self'", [
    report("script-src", "eval"),
    report("script-src-elem", "inline"),
    report("script-src-attr", "inline"),
    report("style-src-attr", "inline"),
    report("script-src-elem", "data"),
    report("script-src-elem", "http://cdn.example/a.js"),
    report("img-src", "https://shop.example/go"),
  ])
  tab.resize(1280, 1400)
  tab.click("Tick all")
  expect tab.texts(css(".outcome"))
    == List.filled(6, Text("Blocked by policy 1")) + ["Already allowed"]
  expect tab.count(css(".resource :disabled")) == 7 and tab.count(css(".resource :checked")) == 0
  reasons = tab.texts(css(".why"))
  for at, part in [
    "unsafe keyword", "no hash", "unsafe keyword", "unsafe keyword", "data:", "mixed content",
  ] {
    expect reasons[at].starts_with("Can't be ticked, because of policy 1.")
      and reasons[at].contains(part)
  }

  expect reasons[6..] == ["A redirect or another policy may have caused it."]

  tab.type("Policy", "default-src 'self', script-src 'nonce-abc' 'strict-dynamic'")
  tab.type(box, report("script-src-elem", "https://cdn.example/a.js"))
  expect tab.has_text(css(".why"), "because of policy 2. 'strict-dynamic' turns off every address")
  tab.type(box, inline_message("Applying inline style", note: attribute_note))
  expect tab.is_disabled("Allow style attribute {samples.some_hash}")
}

test "a row opens in Test an address, without the last test's circumstances" {
  set_time_limit(120s)
  tab = open_violations("img-src b.example/c/", [image_report(), report("img-src", "data")])
  tab.click("Test an address")
  tab.click("Reached by a redirect")
  for address in ["https://b.example/a.png", "data:"] {
    tab.click("Violations")
    tab.click("Test image {address}")
    expect tab.value("Resource address") == address
    expect tab.texts(css(".verdict h2")) == ["This image is blocked"]
  }
}

test "a tick stays with its row as either box is edited" {
  set_time_limit(120s)
  font = report("font-src", "data")
  tab = open_violations("default-src 'self'", [image_report(), font])
  tab.click(allow_image)
  tab.type(box, "{font}{font}\n{image_report().trim_suffix("}")}")
  expect total(tab) == "2 violations in 1 row, 0 ticked"
  tab.type(box, "{font}{font}\n{image_report()}")
  expect tab.is_checked(allow_image) and not tab.is_checked("Allow font data:")
  tab.type("Policy", "default-src *")
  expect not tab.is_checked(allow_image) and total(tab) == "3 violations in 2 rows, 0 ticked"
  tab.type("Policy", "font-src *, img-src 'none'")
  expect tab.is_checked(allow_image)
}

test "there are no rows until the site is known, and then only its own" {
  set_time_limit(120s)
  tab = open_violations("default-src 'self'", [image_report()])
  tab.type("Your site's address", "")
  expect tab.is_visible("Give your site's address first, since the answers depend on it.")
  tab.type("Your site's address", "other.example")
  expect tab.is_visible("There's no violation in that text.")
  tab.click("Skipped 1 line of the violations")
  expect tab.texts(css(".skipped h3")) == ["Not from your site's origin"]
}

// The mended policies.

test "the mended policy is marked and copied, and its notes follow the ticks" {
  set_time_limit(120s)
  tab = open_reports()
  expect tab.texts(css(".mend h3")) == ["Policy 1 is unchanged"]
    and tab.is_disabled("Use these policies")
  tab.click("Tick all")
  whole = "Content-Security-Policy: img-src 'self' data: https://img.example; script-src 'self' https://cdn.example/js/a.js; worker-src 'self' blob:; default-src 'self'; report-uri /r"
  expect shown(tab) == [whole]
  expect tab.texts(css(".mend ins"))
    == ["data: https://img.example", "https://cdn.example/js/a.js", "blob:"]
  expect tab.texts(css(".mend b")) == ["img-src", "script-src", "worker-src"]
  expect notes_in(tab) == ["This allows every worker with the scheme blob:."]
  tab.click("Copy policy 1")
  expect tab.copied() == whole

  tab.click("Allow worker blob:")
  expect shown(tab) == [whole.replace("worker-src 'self' blob:; ", "")]
  expect notes_in(tab) == ["This allows workers from https://cdn.example/js/a.js too."]
  tab.click("Copy policy 1")
  expect tab.copied() == shown(tab)[0]
}

test "a report-only policy is mended in its own header" {
  set_time_limit(120s)
  tab = open_console_messages()
  tab.click("Tick all")
  expect shown(tab) == [
    "Content-Security-Policy-Report-Only: connect-src 'self' wss://live.example; frame-src 'self' https://video.example; style-src 'self' https://fonts.example; default-src 'self'",
  ]
}

test "each sort of note is put in words" {
  set_time_limit(120s)
  addresses = ["https://cdn.example/js/", "https://cdn.example/a.js", "https://cdn.example/b.js"]
  tab = open_violations(
    "default-src 'unsafe-hashes' 'inline-speculation-rules'",
    addresses.map(it => report("script-src-elem", it))
      + [inline_message("Executing inline script")],
  )
  tab.click("Tick all")
  expect notes_in(tab) == [
    "This allows every script in the folder https://cdn.example/js/, and workers too.",
    "This allows workers from the 2 added script files too.",
    "This allows script files and event handlers with the added hash too.",
    "This allows inline speculation rules too, since Chromium reads 'inline-speculation-rules' from the new script-src and not from default-src.",
  ]
}

// Objects, which may open frames.

test "an object that's only refused as a frame is blocked, and its mend says what it opens" {
  set_time_limit(120s)
  written = "default-src 'self'; object-src https://docs.example"
  tab = open_violations(written, [report("object-src", "https://docs.example/a.pdf")])
  expect tab.texts(css(".outcome")) == ["Blocked by policy 1"]
  tab.click("Tick all")
  expect shown(tab) == ["Content-Security-Policy: frame-src 'self' https://docs.example; {written}"]
  expect notes_in(tab) == [frames_note]

  tab.type(box, report("frame-src", "https://docs.example"))
  tab.click("Tick all")
  expect notes_in(tab) == ["This may allow objects too, if they were only refused as frames."]
}

test "each policy is mended for an object in the ways that it refuses it" {
  set_time_limit(120s)
  tab = open_violations(object_policies, [report("object-src", "https://docs.example/a.pdf")])
  expect tab.texts(css(".outcome")) == ["Blocked by policies 1 and 2, and reported by policy 3"]
  tab.click("Tick all")
  expect shown(tab) == [
    "Content-Security-Policy: object-src https://docs.example",
    "Content-Security-Policy: frame-src 'self' https://docs.example",
    "Content-Security-Policy-Report-Only: frame-src 'self' https://docs.example; object-src 'self' https://docs.example; default-src 'self'",
  ]
  expect notes_in(tab) == [frames_note, frames_note]
  expect tab.count(css(".mend:first-of-type .alert")) == 0
}

test "an object is mended before and after its upgrade, and its frame only after" {
  set_time_limit(120s)
  written = "default-src 'self'; upgrade-insecure-requests"
  embedded = report("object-src", "http://docs.example:8080/a.pdf")
  tab = open_violations(written, [embedded.replace("https://shop", "http://shop")])
  tab.type("Your site's address", "http://shop.example")
  tab.click("Tick all")
  expect shown(tab) == [
    "Content-Security-Policy: frame-src 'self' https://docs.example:8080; object-src 'self' http://docs.example:8080 https://docs.example:8080; {written}",
  ]
}

test "an object at data: can be let in as a frame, but not as an object" {
  set_time_limit(120s)
  tab = open_violations("default-src 'self'; object-src data:", [report("object-src", "data")])
  tab.click("Allow object data:")
  expect shown(tab)
    == ["Content-Security-Policy: frame-src 'self' data:; default-src 'self'; object-src data:"]
  expect notes_in(tab) == [frames_note]

  tab.type("Policy", "default-src 'self'; frame-src data:")
  expect tab.is_disabled("Allow object data:") and tab.has_text(css(".why"), "run any code")
}

// Use these policies.

test "the mended policies can be used, and that can be undone" {
  set_time_limit(120s)
  typed = "img-src 'none'; img-src c.example, default-src *, default-src 'self' 'unsafe-inline'"
  tab = open_violations(typed, [image_report()])
  expect tab.texts(css(".outcome")) == ["Blocked by policies 1 and 3"]
  tab.click(allow_image)
  expected = [
    "img-src https://b.example; img-src c.example",
    "default-src *",
    "img-src 'self' https://b.example; default-src 'self' 'unsafe-inline'",
  ].map(text => "Content-Security-Policy: {text}")
  expect shown(tab) == expected and tab.texts(css(".mend h3"))[1] == "Policy 2 is unchanged"

  tab.click("Use these policies")
  expect tab.value("Policy") == expected.join("\n") and tab.count(css(".found li")) == 3
  expect tab.texts(css(".outcome")) == ["Already allowed"] and not tab.is_checked(allow_image)
  tab.click("Undo")
  expect tab.value("Policy") == typed and tab.is_checked(allow_image)
}

test "using them keeps the warnings, and each policy's delivery" {
  set_time_limit(120s)
  config = """
    <meta http-equiv="Content-Security-Policy" content="img-src 'none'">
    Header set Content-Security-Policy "default-src 'nonce-$id'"
    Header edit Content-Security-Policy a b
    Header set Content-Security-Policy-Report-Only $csp
    """
  tab = open_violations(config, [image_report()])
  warnings = tab.texts(css("main > .alert"))
  tab.click("Tick all")
  tab.click("Use these policies")
  expect tab.texts(css("main > .alert")) == warnings and warnings.size == 3
  expect shown(tab) == [
    `<meta http-equiv="Content-Security-Policy" content="img-src https://b.example">`,
    "Content-Security-Policy: img-src https://b.example; default-src 'nonce-$id'",
  ]
}

test "using them writes out each warning that the policies alone wouldn't give" {
  set_time_limit(120s)
  tab = open_violations(doubtful_paste, [image_report()])
  warnings = tab.texts(css("main > .alert"))
  tab.click(allow_image)
  tab.click("Use these policies")
  expect tab.texts(css("main > .alert")) == warnings and warnings.size == 4
  expect tab.value("Policy") == """
    Content-Security-Policy: img-src https://b.example; default-src 'nonce-$id'
    Content-Security-Policy: $variable
    # A later Header line of the config may replace or change a policy.
    # The page also has a policy in a tag that a browser ignores.
    """
}

// Wildcards.

const wildcards = "Use wildcards"

const with_wildcard =
  "Content-Security-Policy: img-src 'self' https://*.tile.maps.example; default-src 'self'"

fn open_tiles(policy: Str = "default-src 'self'") -> BrowserTab {
  tab = open_violations(policy, tiles())
  tab.click("Tick all")
  tab
}

test "wildcards start off, and one is marked, noted and copied while it has three hosts" {
  set_time_limit(120s)
  tab = open_tiles()
  exact = "Content-Security-Policy: img-src 'self' https://a.tile.maps.example https://b.tile.maps.example https://c.tile.maps.example; default-src 'self'"
  expect not tab.is_checked(wildcards) and shown(tab) == [exact] and notes_in(tab) == []
  listed = tab.texts(css(".resource, .outcome, .total"))

  tab.click(wildcards)
  expect shown(tab) == [with_wildcard]
  expect tab.texts(css(".mend ins")) == ["https://*.tile.maps.example"]
  expect notes_in(tab) == [
    "https://*.tile.maps.example also allows images from hosts that you didn't tick. On a shared domain, those may be strangers'.",
  ]
  expect tab.texts(css(".resource, .outcome, .total")) == listed
  tab.click("Copy policy 1")
  expect tab.copied() == with_wildcard

  tab.click("Allow image https://c.tile.maps.example/1.png")
  expect shown(tab) == [exact.replace(" https://c.tile.maps.example", "")] and notes_in(tab) == []

  tab.click("Tick all")
  tab.click("Test image https://a.tile.maps.example/1.png")
  expect tab.has_text(css(".suggestion"), "img-src 'self' https://a.tile.maps.example")
  tab.click("Violations")
  tab.click(wildcards)
  expect shown(tab) == [exact]
}

test "the policies are used as they're shown, wildcards and all" {
  set_time_limit(120s)
  tab = open_tiles(policy: "default-src 'self', img-src https://a.tile.maps.example")
  tab.click(wildcards)
  expected: List<Text> = [
    with_wildcard,
    "Content-Security-Policy: img-src https://a.tile.maps.example https://b.tile.maps.example https://c.tile.maps.example",
  ]
  expect shown(tab) == expected
  tab.click("Use these policies")
  expect tab.value("Policy") == expected.join("\n") and tab.is_checked(wildcards)
  expect tab.texts(css(".outcome")) == List.filled(3, Text("Already allowed"))
}

// Links.

test "a link has nothing of the violations or the ticks" {
  set_time_limit(120s)
  plain = open_with("default-src 'self'; report-uri /r")
  expected = copied_link(plain)
  tab = open_reports()
  tab.click("Tick all")
  tab.click("Copy link")
  expect tab.copied() == expected and not expected.contains("img.example")
}

test "a link can't bring violations or ticks, and Undo brings back those that it replaced" {
  set_time_limit(120s)
  tab = open_violations("img-src 'none'", [image_report()])
  tab.click("Tick all")
  forged = `{"site":"shop.example","pasted":"img-src a","violations":"a","ticks":["image data:"]}`
  tab.visit("/#{forged.percent_encode()}")
  expect tab.value("Policy") == "img-src a" and tab.value(box) == ""
  tab.click("Undo")
  expect tab.value(box) == image_report() and tab.is_checked(allow_image)
}

test "a link leaves wildcards out, and can't turn them on" {
  set_time_limit(120s)
  tab = open_tiles()
  expected = copied_link(tab)
  tab.click(wildcards)
  tab.click("Copy policy 1")
  tab.click("Copy link")
  expect tab.copied() == expected

  forged = `{"site":"shop.example","pasted":"img-src a","uses_wildcards":true}`
  tab.visit("/#{forged.percent_encode()}")
  tab.paste(box, image_report())
  expect tab.value("Policy") == "img-src a" and not tab.is_checked(wildcards)
}

// What's kept over a reload.

test "wildcards are part of the work for a reload, Clear and Undo" {
  set_time_limit(120s)
  tab = open_tiles()
  tab.click(wildcards)
  tab.reload()
  tab.click("Violations")
  expect tab.is_checked(wildcards) and shown(tab) == [with_wildcard]

  tab.click("Clear")
  expect tab.is_disabled("Clear") and tab.stored(:session, "wildcards") is none
  tab.click("Undo")
  expect tab.is_checked(wildcards) and shown(tab) == [with_wildcard]

  tab.click("Clear")
  tab.type("Your site's address", "https://shop.example")
  tab.type("Policy", "default-src 'self'")
  tab.paste(box, image_report())
  expect not tab.is_checked(wildcards)
  tab.reload()
  tab.click("Violations")
  expect not tab.is_checked(wildcards)

  tab.set_storage_full(true)
  tab.click(wildcards)
  expect tab.is_visible("This browser has no room to keep these over a reload.")
}

test "work that an earlier version of the page saved still opens, and is saved the same way" {
  set_time_limit(120s)
  saved: List<(Text, Text)> = [
    ("violations", tiles().join("\n")),
    ("ticks", ["a", "b", "c"].map(it => "image https://{it}.tile.maps.example/1.png").join("\n")),
    ("wildcards", "on"),
  ]
  tab = open_tab("/")
  tab.store(:session, "work", `{"site":"https://shop.example","pasted":"default-src 'self'"}`)
  for (key, text) in saved { tab.store(:session, key, text) }

  tab.reload()
  tab.click("Violations")
  expect shown(tab) == [with_wildcard]
  tab.click("Clear")
  tab.click("Undo")
  for (key, text) in saved { expect tab.stored(:session, key) == text }
}

fn many_images(padding: Str) -> List<Text> {
  List.filled_by(5000, at => report("img-src", "https://h{at % 500 + 1}.example/a.png{padding}"))
}

test "5,000 reports outlast a reload with their ticks, and Clear can be undone" {
  set_time_limit(120s)
  tab = open_violations("default-src 'self'", ["[", many_images("").join(",\n"), "]"])
  expect total(tab) == "5,000 violations in 500 rows, 0 ticked"
    and tab.texts(css(".count"))[0] == "10"
  tab.click("Tick all")
  expect shown(tab)[0].cut_text("img-src").1?.cut(';').0.words().list().size == 501
  tab.click("Allow image https://h1.example/a.png")
  expect not shown(tab)[0].contains("//h1.example")

  tab.reload()
  tab.click("Violations")
  expect total(tab) == "5,000 violations in 500 rows, 499 ticked"
  tab.click("Clear")
  expect tab.is_disabled("Clear") and tab.stored_keys(:session).has("work")
  expect not tab.stored_keys(:session).any(key => key is "violations" | "ticks")
  tab.click("Undo")
  expect total(tab) == "5,000 violations in 500 rows, 499 ticked"
}

test "more reports than the browser's storage could hold outlast a reload too" {
  set_time_limit(120s)
  tab = open_violations("default-src 'self'", many_images("?é{"a".repeat(1100)}"))
  tab.click("Tick all")
  expect becomes_true(30s, () => tab.stored(:session, "violations.gz") is not none)
  tab.reload()
  expect becomes_true(30s, () => tab.value("Policy") == "default-src 'self'")
  tab.click("Violations")
  expect total(tab) == "5,000 violations in 500 rows, 500 ticked"
}

test "a tick doesn't write the violations again, and the warning lasts until every part is kept" {
  set_time_limit(120s)
  warning = "This browser has no room to keep these over a reload."
  tab = open_violations("default-src 'self'", [image_report()])
  tab.store(:session, "violations", "untouched")
  tab.set_storage_full(true)
  tab.click(allow_image)
  expect tab.is_visible(warning)
  tab.set_storage_full(false)
  tab.click(wildcards)
  expect tab.is_visible(warning)
  tab.click(allow_image)
  expect not tab.is_visible(warning) and tab.stored(:session, "violations") == "untouched"
}

test "the page says if the violations can't be kept, and a reload shows no older ones" {
  set_time_limit(120s)
  warning = "This browser has no room to keep these over a reload."
  tab = open_violations("default-src 'self'", [image_report()])
  expect not tab.is_visible(warning)
  tab.set_storage_full(true)
  tab.type(box, report("font-src", "data"))
  expect tab.is_visible(warning)
  tab.reload()
  tab.click("Violations")
  expect tab.value(box) == "" and tab.value("Policy") == "default-src 'self'"
}

// The whole tab.

test "the tab fits a phone, even with long addresses" {
  set_time_limit(120s)
  long = "https://{"a".repeat(60)}.example/{"b".repeat(300)}/"
  tab = open_violations("default-src 'self'", [report("script-src-elem", long), long])
  tab.resize(360, 800)
  tab.click("Skipped 1 line of the violations")
  tab.click("Allow script {long}")
  expect notes_in(tab).size == 1 and not tab.overflows_horizontally(css("html"))
  expect not tab.overflows_horizontally(css("[role=tablist]"))
  expect not tab.overflows_horizontally(css(".violations"))
}

test "random use doesn't break the tab" {
  set_time_limit(120s)
  tab = open_reports()
  tab.click("Tick all")
  tab.run_random_steps(40)
}
