import test_tabs { BrowserTab, css, open_tab }
import ./helpers { frames_note, object_policies, open_with }

with test_tabs

fn ask_about(policy: Str, typed: Str) -> BrowserTab {
  tab = open_with(policy)
  tab.click("Test an address for scripts")
  tab.type("Resource address", typed)
  tab
}

fn headline(tab: BrowserTab) -> Text { tab.texts(css(".verdict h2")).join("") }

fn replace_policy(tab: BrowserTab, text: Str) {
  tab.type("Policy", "")
  tab.paste("Policy", text)
}

fn cautions(tab: BrowserTab) -> List<Text> { tab.texts(css(".suggestion .alert")) }

// The verdict and its working.

test "the example's script is tested against each entry, part by part" {
  tab = open_tab("/")
  tab.click("Test an address for scripts")
  expect tab.is_focused("Resource address")
  expect headline(tab) == "This script is blocked"
  expect tab.texts(css(".verdict dd")) == ["https", "cdn.example", "443", "/app.js"]
  expect tab.texts(css(".chain")) == ["script-src-elem → script-src"]
  expect tab.texts(css(".clue"))
    == ["*.cdn.example matches only subdomains, and never cdn.example itself."]
  expect tab.texts(css(".check")).chunks(4).list().map(row => row.join(" ")) == [
    "✓ https, wss ✗ shop.example ✓ default ✓ any",
    "✓ https ✗ under cdn.example ✓ default ✓ any",
    "✓ https ✗ js.cdn.example ✓ default ✓ any",
    "✓ https ✗ pay.example ✓ default ✗ in /v3/",
  ]

  tab.type("Resource address", "js.cdn.example/app.js")
  expect headline(tab) == "This script is allowed"
  expect tab.texts(css(".matching")) == ["*.cdn.example", "js.cdn.example"]
  tab.type("Kind", "Frames")
  expect headline(tab) == "This frame is blocked"
  expect tab.texts(css(".reason")) == ["No entry of child-src matches it."]
}

test "the verdict names the policies that block" {
  tab = ask_about(
    "default-src *, script-src a.example, script-src a.example b.example",
    "c.example",
  )
  expect headline(tab) == "This script is blocked by policy 2 and policy 3"
  tab.type("Resource address", "b.example")
  expect tab.texts(css(".working h3"))
    == ["Policy 1 allows it", "Policy 2 blocks it", "Policy 3 allows it"]
  tab.type("Resource address", "a.example")
  expect headline(tab) == "This script is allowed"
}

test "each policy in curl's JSON has its own say" {
  tab = ask_about(
    `{"content-security-policy":["default-src 'self'; img-src *","img-src https://a.example"]}`,
    "https://b.example/a.png",
  )
  expect tab.count(css(".found li")) == 2 and tab.count(css(".tally")) == 0
  tab.type("Kind", "Images")
  expect headline(tab) == "This image is blocked by policy 2"
}

test "a report, mixed content and an upgrade are each told apart from a plain yes" {
  tab = ask_about("Content-Security-Policy-Report-Only: script-src 'none'", "a.example")
  expect headline(tab) == "This script is allowed, but reported"
  tab.type("Policy", "script-src *")
  tab.type("Resource address", "http://a.example")
  expect headline(tab) == "This script passes the policy, but is mixed content"
  tab.type("Policy", "script-src https:; upgrade-insecure-requests")
  expect headline(tab) == "This script is allowed"
  expect tab.texts(css(".verdict dd")) == ["https", "a.example", "443", "/"]
}

test "a video is blocked before it can be upgraded, and the page says so" {
  tab = ask_about("media-src https:", "http://a.example/b.mp4")
  tab.type("Kind", "Audio and video")
  expect headline(tab) == "This media file is blocked"
  expect tab.texts(css(".verdict dd")) == ["http", "a.example", "80", "/b.mp4"]
  expect tab.has_text(css(".verdict"), "before it would upgrade it to https")
  tab.click(css(".suggestion button"))
  tab.type("Policy", tab.copied() else "")
  expect headline(tab) == "This media file is allowed"
}

test "a port is compared by its number, and the verdict's color follows" {
  tab = ask_about("script-src a.example:8443", "a.example:9000")
  expect tab.texts(css(".verdict.blocked dd")) == ["https", "a.example", "9000", "/"]
  expect tab.texts(css(".failed")) == ["✗ 8443"]
  expect tab.texts(css(".clue")) == ["a.example:8443 differs only in its port."]
  tab.type("Resource address", "a.example:8443")
  expect tab.count(css(".verdict.blocked, .verdict.doubtful")) == 0
}

test "a policy of 600 hosts is read to its last entry" {
  set_time_limit(120s)
  hosts = List.filled_by(600, number => "https://*.host-{number}.example")
  tab = ask_about("default-src {hosts.join(" ")} a.host-599.example", "b.host-599.example")
  expect tab.texts(css(".reason")) == ["It matches https://*.host-599.example in default-src."]
  expect tab.texts(css(".tally")) == ["Redundant: 1"]
}

// The form, and the addresses that get no verdict.

test "a nonce, a hash or a running script gets past 'strict-dynamic'" {
  tab = ask_about("default-src 'strict-dynamic' 'nonce-abc' 'sha256-def='", "a.example")
  expect headline(tab) == "This script is blocked"
  for (field, text) in [("Its nonce", "abc"), ("Its integrity", "sha256-def=")] {
    tab.type(field, text)
    expect headline(tab) == "This script is allowed"
    tab.type(field, "")
    expect headline(tab) == "This script is blocked"
  }

  tab.click("Added by a running script")
  expect headline(tab) == "This script is allowed"
}

test "a redirect excuses the path" {
  tab = ask_about("script-src a.example/b.js", "a.example/c.js")
  expect tab.texts(css(".failed")) == ["✗ just /b.js"]
  tab.click("Reached by a redirect")
  expect headline(tab) == "This script is allowed"
}

test "a field that's no longer shown has no effect" {
  tab = ask_about("default-src 'nonce-abc'; base-uri a.example/b/", "a.example/c")
  tab.type("Its nonce", "abc")
  tab.click("Reached by a redirect")
  tab.type("Kind", "Images")
  expect headline(tab) == "This image is blocked"
  tab.type("Kind", "Base addresses")
  expect headline(tab) == "This base address is blocked"
}

test "there's no verdict without both addresses" {
  tab = ask_about("script-src *", "*.cdn.example")
  expect tab.is_visible("Type a real address, with no * in its host.") and headline(tab) == ""
  tab.type("Resource address", "/app.js")
  tab.type("Your site's address", "")
  expect tab.is_visible("Give your site's address first, since the answer depends on it.")
  expect headline(tab) == ""
}

test "both addresses may be in quotes, but one quote alone gets no verdict" {
  tab = ask_about("default-src 'self' https://cdn.example", "'https://cdn.example/a.js'")
  expect headline(tab) == "This script is allowed"
  expect tab.texts(css(".verdict dd")) == ["https", "cdn.example", "443", "/a.js"]
  tab.type("Resource address", "'https://cdn.example/a.js")
  expect headline(tab) == "" and tab.has_text(css("main"), "That isn't a web address.")
  tab.type("Your site's address", "'https://shop.example'")
  tab.type("Resource address", "https://shop.example/a.js")
  expect headline(tab) == "This script is allowed"
}

test "a frame that fetches nothing gets no verdict from frame-src" {
  tab = ask_about("default-src 'self'; frame-src javascript:", "about:blank")
  tab.type("Kind", "Frames")
  expect headline(tab) == "" and tab.has_text(css("main"), "no policy blocks it")
  tab.type("Resource address", "javascript:void(0)")
  expect headline(tab) == "" and tab.has_text(css("main"), "counts as an inline script")
}

// Suggestions.

test "the suggested directive can be copied, and then lets the resource through" {
  tab = ask_about("default-src 'self'", "a.example/b.js")
  expect tab.has_text(css(".suggestion"), "It repeats what default-src allowed")
  tab.click(css(".suggestion button"))
  expect tab.copied() == "script-src 'self' https://a.example/b.js"
  tab.type("Policy", "default-src 'self'; script-src 'self' https://a.example/b.js")
  expect headline(tab) == "This script is allowed" and tab.count(css(".suggestion")) == 0
}

test "no entry is suggested if something else would still block the resource" {
  tab = ask_about("script-src 'self'; sandbox", "a.example")
  expect tab.texts(css(".reason"))
    == ["The sandbox directive blocks all of these, since it doesn't say allow-scripts."]
  expect tab.count(css(".suggestion")) == 0
  tab.type("Policy", "script-src 'self'")
  expect tab.count(css(".suggestion")) == 1
  tab.type("Resource address", "http://a.example")
  expect tab.count(css(".suggestion")) == 0
}

test "the suggestion for a stream on its own port still allows it once it's upgraded" {
  tab = ask_about("media-src 'self'", "http://radio.example:8000/live")
  tab.type("Kind", "Audio and video")
  tab.click(css(".suggestion button"))
  expect tab.copied() == "media-src 'self' http://radio.example:8000 https://radio.example:8000"
}

test "whatever the kind and port, following the suggestion is enough" {
  set_time_limit(120s)
  written = "default-src 'none'; form-action; base-uri; frame-ancestors; upgrade-insecure-requests"
  tab = ask_about(written, "")
  tab.type("Your site's address", "http://shop.example")
  for typed in ["http://a.example", "http://a.example:81"] {
    tab.type("Resource address", typed)
    for kind in Kind.all.filter(it => it.has_address) {
      tab.type("Kind", kind.plural)
      tab.click(css(".suggestion button"))
      replace_policy(tab, "{tab.copied() else ""}; {written}")
      expect (typed, headline(tab)) == (typed, "This {kind.singular} is allowed")
      replace_policy(tab, written)
    }
  }
}

test "a suggestion for a script says what else it allows" {
  set_time_limit(120s)
  tab = ask_about("script-src 'nonce-abc'", "/a.js")
  expect cautions(tab) == ["This allows every script on the site, and workers too."]
  tab.click(css(".suggestion button"))
  expect tab.copied() == "script-src 'nonce-abc' 'self'"
  tab.type("Resource address", "https://cdn.example/js/a.js")
  expect cautions(tab) == ["This allows workers from that file too."]

  replace_policy(tab, "script-src 'nonce-abc'; worker-src 'none'")
  expect cautions(tab) == [] and tab.count(css(".suggestion")) == 1
  for (typed, place) in [
    ("/a.js", "on the site"),
    ("cdn.example", "on the host https://cdn.example"),
    ("cdn.example/js/", "in the folder https://cdn.example/js/"),
    ("blob:https://shop.example/1", "with the scheme blob:"),
  ] {
    tab.type("Resource address", typed)
    expect cautions(tab) == ["This allows every script {place}."]
  }
}

test "so does one for a worker, but not one for an image" {
  tab = ask_about("default-src 'none'", "cdn.example/a.js")
  tab.type("Kind", "Workers")
  expect cautions(tab) == ["This allows every worker on the host https://cdn.example."]
  tab.type("Kind", "Images")
  expect cautions(tab) == [] and tab.count(css(".suggestion")) == 1
}

// Objects, which are tested as frames too.

test "an object's verdict says which test failed, and its suggestion opens whichever is needed" {
  set_time_limit(120s)
  written = "default-src 'self'; object-src https://docs.example"
  rule = "An object that isn't a picture has to be allowed both as an object and as a frame."
  tab = ask_about(written, "https://docs.example/a.pdf")
  tab.type("Kind", "Objects")
  expect tab.texts(css(".verdict h2, .verdict p"))
    == ["This object is blocked", "It's blocked as a frame. {rule}"]
  expect tab.texts(css(".working h3, .reason")) == [
    "Policy 1 allows it as an object",
    "It matches https://docs.example in object-src.",
    "Policy 1 blocks it as a frame",
    "No entry of default-src matches it.",
  ]
  expect cautions(tab) == [frames_note]
  tab.click(css(".suggestion button"))
  expect tab.copied() == "frame-src 'self' https://docs.example"

  tab.type("Resource address", "https://docs.example/a.PNG")
  expect tab.texts(css(".verdict h2, .verdict p, .working h3"))
    == ["This object is allowed", "Policy 1 allows it"]

  tab.type("Resource address", "https://b.example/a.svg")
  expect tab.texts(css(".verdict p")) == ["It's blocked as an object and as a frame. {rule}"]
  tab.click(css(".suggestion button"))
  expect tab.copied()
    == "frame-src 'self' https://b.example; object-src https://docs.example https://b.example"

  replace_policy(tab, "object-src 'none'")
  expect tab.texts(css(".verdict p")) == ["It's blocked as an object. {rule}"]
  expect cautions(tab) == [] and tab.count(css(".suggestion")) == 1
  replace_policy(tab, "Content-Security-Policy-Report-Only: frame-src 'none'")
  expect headline(tab) == "This object is allowed, but reported"
}

test "each policy has its own tests of an object, and its own suggestion" {
  set_time_limit(120s)
  tab = ask_about(object_policies, "https://docs.example/a.pdf")
  tab.type("Kind", "Objects")
  expect headline(tab) == "This object is blocked by policy 1 and policy 2"
  expect tab.has_text(css(".verdict p"), "It's blocked as an object and as a frame.")
  expect tab.texts(css(".working h3")) == [
    "Policy 1 blocks it as an object",
    "Policy 1 allows it as a frame",
    "Policy 2 allows it as an object",
    "Policy 2 blocks it as a frame",
    "Policy 3, report only reports it as an object",
    "Policy 3, report only reports it as a frame",
  ]
  for (number, suggested, notes) in [
    (1, "object-src https://docs.example", 0),
    (2, "frame-src 'self' https://docs.example", 1),
    (3, "frame-src 'self' https://docs.example; object-src 'self' https://docs.example", 1),
  ] {
    working = ".working:nth-of-type({number})"
    tab.click(css("{working} .suggestion button"))
    expect tab.copied() == suggested
    expect tab.texts(css("{working} .alert")) == List.filled(notes, Text(frames_note))
  }

  tab.type("Resource address", "https://docs.example/a.gif")
  expect headline(tab) == "This object is blocked by policy 1" and cautions(tab) == []
  expect tab.texts(css(".working h3"))
    == ["Policy 1 blocks it", "Policy 2 allows it", "Policy 3, report only reports it"]
}

test "an object is suggested before and after its upgrade, and its frame only after" {
  set_time_limit(120s)
  tab = ask_about("default-src 'self'; upgrade-insecure-requests", "http://docs.example:8080/a.pdf")
  tab.type("Your site's address", "http://shop.example")
  tab.type("Kind", "Objects")
  expect tab.has_text(css(".verdict"), "It's blocked as an object and as a frame.")
  tab.click(css(".suggestion button"))
  expect tab.copied()
    == "frame-src 'self' https://docs.example:8080; object-src 'self' http://docs.example:8080 https://docs.example:8080"

  replace_policy(tab, "object-src 'self'; upgrade-insecure-requests")
  expect tab.texts(css(".suggestion > p"))
    == ["If you trust it, add http://docs.example:8080 https://docs.example:8080 to object-src."]
}
