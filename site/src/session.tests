import test_tabs { BrowserTab, css, open_tab }
import ./helpers { copied_link, open_with }
import ./rules/address { Address }
import ./rules/paste/responses { Form, JsonForm, Sent, Spread, in_json, other_names, printed }

with test_tabs

fn fragment_path(copied: Str) -> Text { "/#{copied.cut('#').1 else ""}" }

fn open_as_friend(copied: Str) -> BrowserTab { open_tab(fragment_path(copied), browser: "friend") }

fn fragment_from(typed: Shared) -> Text { fragment_for(for_link(typed)) }

// Examples, Clear, Undo and a reload.

test "each example has a blocked resource, and says why" {
  tab = open_tab("/")
  tab.click("Test an address")
  for (title, verdict, why) in [
    (
      "Three headers in one response",
      "This frame is blocked by policy 2",
      "No entry of default-src",
    ),
    ("A strict policy, with nonces", "This script is blocked", "turns off every address"),
    ("A meta tag full of mistakes", "This image is blocked", "images names one file"),
  ] {
    tab.click("Examples")
    tab.click(title)
    expect tab.texts(css(".verdict h2")) == [verdict]
    expect tab.has_text(css("main"), why)
  }
}

test "opening an example can be undone, even if it's opened twice" {
  tab = open_with("img-src mine.example")
  for _ in 0..2 {
    tab.click("Examples")
    tab.click("A strict policy, with nonces")
  }

  expect tab.value("Your site's address") == "https://bank.example"
  tab.click("Undo")
  expect tab.value("Policy") == "img-src mine.example"
  expect tab.value("Your site's address") == "https://shop.example"
}

test "clearing can be undone" {
  tab = open_with("img-src mine.example")
  tab.click("Clear")
  expect tab.is_visible("Paste a policy to begin") and tab.is_disabled("Clear")
  expect tab.is_focused("Your site's address")
  tab.click("Undo")
  expect tab.value("Policy") == "img-src mine.example"
}

test "a late Undo doesn't lose what was typed since" {
  tab = open_with("img-src old.example")
  tab.click("Clear")
  tab.type("Policy", "img-src new.example")
  tab.click("Undo")
  expect tab.value("Policy") == "img-src old.example"
  tab.click("Undo")
  expect tab.value("Policy") == "img-src new.example"
}

test "work outlasts a reload, and each tab has its own" {
  first = open_with("img-src first.example")
  second = open_with("img-src second.example")
  first.reload()
  second.reload()
  expect first.value("Policy") == "img-src first.example"
  expect second.value("Policy") == "img-src second.example"
}

// Opening a link.

test "a link carries the policy and the test, but no other header" {
  tab = open_with("set-cookie: secret\ncontent-security-policy: img-src a.example/%41+b")
  tab.type("Your site's address", "mine.example")
  tab.click("Test an address for images")
  copied = copied_link(tab)
  expect not copied.contains("secret")

  friend = open_as_friend(copied)
  expect friend.value("Policy") == "Content-Security-Policy: img-src a.example/%41+b"
  expect friend.value("Your site's address") == "mine.example"
  friend.click("Test an address")
  expect friend.texts(css(".verdict h2")) == ["This image is blocked"]

  friend.type("Policy", "img-src *")
  friend.reload()
  expect friend.value("Policy") == "img-src *"
}

test "an older link opens with its addresses whole" {
  site = "https://ann:hunter2@shop.example/cart?session=S1"
  tab = open_tab("/#{fragment_for(Shared { site, pasted: "img-src *" })}")
  expect tab.value("Your site's address") == site
}

test "a damaged link is refused, and the work stays" {
  tab = open_with("img-src mine.example")
  tab.visit("/#%7B%22site")
  expect tab.is_visible("That link is damaged, so its policy wasn't opened.")
  expect tab.value("Policy") == "img-src mine.example"
}

test "a link can't ask about inline code, which has no address" {
  tab = open_with("img-src mine.example")
  shared = `{"pasted":"img-src *","question":{"kind":"eval"}}`
  tab.visit("/#{shared.percent_encode()}")
  expect tab.value("Policy") == "img-src mine.example"
  tab.visit("/#{shared.replace("eval", "image").percent_encode()}")
  expect tab.value("Policy") == "img-src *"
}

// A link has none of the paste's other lines.

test "a link has nothing of a Report-To header, or of the cookie after it" {
  for between in [": ", "\n", ":\n"] {
    tab = open_with("""
      HTTP/2 200
      report-to{between}\{"group":"csp","max_age":86400}
      set-cookie{between}session=SECRET; Path=/
      content-security-policy{between}default-src 'self'
      """)
    copied = copied_link(tab)
    expect not copied.contains("SECRET") and not copied.contains("max_age")
    tab.visit(fragment_path(copied))
    expect tab.value("Policy") == "Content-Security-Policy: default-src 'self'"
  }
}

test "a command below the policy changes no verdict, and stays out of the link" {
  command = "$ curl -H 'Authorization: Bearer SECRET' https://api.example/"
  tab = open_with("content-security-policy: default-src 'self'\n{command}")
  expect tab.is_visible("Skipped 1 line of the paste")
  tab.click("Test an address")
  tab.type("Resource address", "https://api.example/a.js")
  expect tab.texts(css(".verdict h2")) == ["This script is blocked"]
  tab.click("Copy link")
  expect tab.copied() is some(copied) and not copied.contains("SECRET")
}

test "a mixed paste gives its policies and skipped lines in order, and a link has only the policies" {
  set_time_limit(120s)
  lines: List<Text> = [
    `# add_header Content-Security-Policy "img-src old.example";`,
    "expires 30d;",
    `add_header Content-Security-Policy "img-src a.example"; add_header Content-Security-Policy-Report-Only "img-src b.example";`,
    `12:00:01 INFO {"set-cookie":"sid=SECRET","content-security-policy":"img-src c.example"}`,
    `<meta http-equiv="Content-Security-Policy" content="img-src d.example">`,
    "$ export TOKEN=SECRET",
  ]
  for ending in ["\n", "\r\n"] {
    expect paste.read_paste(lines.join(ending)).skipped
      == [lines[1], `"set-cookie": "sid=SECRET"`, lines[5], lines[0]]
    expect link.policy_text(lines.join(ending)) == """
      Content-Security-Policy: img-src a.example
      Content-Security-Policy-Report-Only: img-src b.example
      Content-Security-Policy: img-src c.example
      <meta http-equiv="Content-Security-Policy" content="img-src d.example">
      """
  }

  tab = open_with(lines.join("\n"))
  expect tab.is_visible("Skipped 4 lines of the paste")
  tab.click("Test an address for images")
  tab.type("Resource address", "https://c.example/1.png")
  expect tab.texts(css(".verdict h2")) == ["This image is blocked by policy 1 and policy 4"]
  tab.click("Copy link")
  expect tab.count(css("dialog")) == 0
  expect tab.copied() is some(copied)
    and not copied.contains("SECRET")
    and not copied.contains("old.example")
}

// The link to a response that has only these headers' policies.
fn plain_fragment(headers: [Sent]) -> Text {
  fragment_from(Shared { pasted: printed(headers.filter(it => it is :policy(_, _)), :curl) })
}

test "a response's link is the same as if it had no other headers" (headers: List<Sent>) {
  expected = plain_fragment(headers)
  for form in Form.all {
    if responses.pairs_two_ways(headers, form) { continue }
    expect fragment_from(Shared { pasted: printed(headers, form) }) == expected
  }
}

test "so is a link from JSON" (headers: List<Sent>, spread: Spread) {
  expected = plain_fragment(headers)
  for form in JsonForm.all {
    expect fragment_from(Shared { pasted: in_json(headers, form, spread) }) == expected
  }
}

test "the copied link has just the policies, among every sort of other header" {
  set_time_limit(120s)
  others = List.filled_by(other_names.size, at => Sent.other(u8(at), u8(at)))
  headers = others + [Sent.policy(0, false)] + others + [Sent.policy(2, true)] + others.reversed()
  tab = open_with("""
    Content-Security-Policy: default-src 'self'; object-src 'none'
    Content-Security-Policy-Report-Only: upgrade-insecure-requests
    """)
  expected = copied_link(tab)
  expect expected.contains("object-src") and expected.contains("Report-Only")
  for form in Form.all {
    tab.type("Policy", "")
    tab.paste("Policy", printed(headers, form))
    tab.click("Copy link")
    expect tab.copied() == expected
  }
}

// A link has none of the addresses' secrets.

test "a link leaves out both addresses' secrets, and my own boxes keep them" {
  set_time_limit(120s)
  site = "https://ann:hunter2@shop.example/cart?session=S1"
  image = "https://bob:pw@cdn.example/p/1.png?token=S2#S3"
  tab = open_with("img-src https://cdn.example/p/")
  tab.type("Your site's address", site)
  tab.click("Test an address for images")
  tab.type("Resource address", image)
  friend = open_as_friend(copied_link(tab))
  friend.click("Test an address")
  expect friend.value("Your site's address") == "https://shop.example/cart"
  expect friend.value("Resource address") == "https://cdn.example/p/1.png"
  expect friend.texts(css(".verdict h2")) == ["This image is allowed"]

  tab.reload()
  tab.click("Test an address")
  expect tab.value("Your site's address") == site and tab.value("Resource address") == image

  tab.type("Resource address", "https://bob:pw@cdn.example:port/1.png?token=S2")
  friend.visit(fragment_path(copied_link(tab)))
  expect friend.value("Resource address") == ""
}

// The parts of an address, as a person might type it.
const starts: List<Text> = ["https://", "HTTP://", "wss://", "//", "", "blob:https://", "file://"]

const users: List<Text> = ["", "SECRET@", "SECRET:SECRET@", ":SECRET@", "SECRET:a@SECRET@"]

const hosts: List<Text> = ["cdn.example", "localhost:3000", "[::1]", "cdn.example:port", ""]

const paths: List<Text> = ["/p", "/1.png", "/vue@3", "/a%2F..%2Fb", "/..", "/a b ", "/it's", "//a"]

const tails: List<Text> = ["", "?SECRET", "#SECRET", "?a=SECRET@b/c#SECRET?", "?"]

data Typed { start: u8, user: u8, host: u8, path: List<u8>, tail: u8, is_quoted: Bool }

fn Typed.text(self) -> Text {
  path = @path.map(pick => paths[pick % paths.size]).join("")
  (start, host) = (starts[@start % starts.size], hosts[@host % hosts.size])

  // An address that's only a path has no place for a user.
  user: Text = if start.is_empty() and host.is_empty() { "" } else { users[@user % users.size] }
  text = start + user + host + path + tails[@tail % tails.size]
  if @is_quoted { " '{text}' " } else { text }
}

fn addresses_in(shared: Shared) -> (Address?, Address?) {
  site = address.read_site(shared.site) catch _ { return (none, none) }
  (site, address.read_resource(shared.question.address, site) catch _ { return (site, none) })
}

test "a link has no secret of either address, and asks about the same two" (
  site: Typed,
  resource: Typed,
) {
  for site_text in [site.text(), "https://shop.example/a/b?SECRET"] {
    typed = Shared { site: site_text, question: Question { address: resource.text() } }
    shared = for_link(typed)
    expect not fragment_for(shared).upper_ascii().contains("SECRET")

    // With no scheme before it, a user's name reads as one, which no policy here lists.
    (own, target) = addresses_in(typed)
    could_be_user = target?.scheme is some("secret" | "cdn.example") and resource.text().has('@')
    asked = if could_be_user { some(Address { scheme: "user" }) } else { target }
    expect (typed, addresses_in(shared)) == (typed, (own, asked))
  }
}

// A link gives back its policies and their warnings.

fn survives_link(pasted: Str) -> Bool {
  fragment = fragment_from(Shared { pasted }).percent_decode() else return false
  opened = read_shared(fragment) else return false
  (before, after) = (paste.read_paste(pasted), paste.read_paste(opened.pasted))
  after == paste.Paste { ..before, skipped: after.skipped }
}

test "a link keeps a policy's stray quotes, variables and backslashes" {
  for text in [`img-src a, "b"; font-src c`, "$csp", `img-src \;`] {
    expect survives_link("HTTP/2 200\ncontent-security-policy: {text}")
  }

  expect survives_link(`<meta http-equiv="Content-Security-Policy" content='img-src "self" a'>`)
}

// Most of these mean something in a paste.
const odd_words: List<Text> = [
  "img-src",
  "'self'",
  ";",
  ",",
  `"self"`,
  `"`,
  "&amp;",
  "&quot;",
  "$csp",
  "<%=n%>",
  "=",
  ":",
  "\\",
  "#",
  "é",
  "content=a",
  "Content-Security-Policy",
  "Content-Security-Policy: img-src",
  `{"a":`,
  `"Content-Security-Policy": [`,
  "$",
  "a@b",
]

test "a link gives back just the policies that it was made from" (written: List<(Bool, List<u8>)>) {
  lines = written.map(((is_meta_tag, picks)) => {
    text = picks.map(pick => odd_words[pick % odd_words.size]).join(" ")
    if not is_meta_tag { return "content-security-policy: {text}" }
    "<meta http-equiv=content-security-policy content=\"{text.replace("\"", "&quot;")}\">"
  })

  expect survives_link("HTTP/2 200\n{lines.join("\n")}")
  expect survives_link(lines.join("\n"))
}

test "so does a link from JSON, whose strings can hold anything" (values: List<Text>) {
  expect survives_link("\{\"content-security-policy\": {json.encode(values)}}")
}

test "a link warns that a policy in a variable is left out" {
  tab = open_with("add_header Content-Security-Policy $SECRET;\n\nimg-src *")
  copied = copied_link(tab)
  expect not copied.contains("SECRET")
  friend = open_as_friend(copied)
  expect friend.has_text(css("main"), "Another policy is in a variable")
}

test "a link opens with the same answers and warnings, and without the config's other lines" {
  tab = open_with("""
    Header set Content-Security-Policy "script-src 'nonce-$id' 'unsafe-inline'"
    Header edit Content-Security-Policy a SECRET
    Header set Content-Security-Policy-Report-Only $csp
    """)
  expect tab.count(css("main > .alert")) == 3
  copied = copied_link(tab, is_asked: true)
  expect not copied.contains("SECRET")
  friend = open_as_friend(copied)
  expect friend.texts(css("main > .alert, .reach")) == tab.texts(css("main > .alert, .reach"))
  expect survives_link(friend.value("Policy"))
}

test "a tag that a browser ignores is warned of, with or without a policy, and in a link" {
  page = `<head><img src="/p.gif"><meta http-equiv="Content-Security-Policy" content="img-src a">`
  warning = "A browser ignores a policy's <meta> tag"
  tab = open_with(page)
  expect tab.is_visible("There's no policy in that text") and tab.has_text(css("main"), warning)
  tab.type("Policy", "font-src b\n{page}")
  expect tab.texts(css(".found li")) == ["Policy 1 1 directive"]
  expect tab.has_text(css("main"), warning)
  friend = open_as_friend(copied_link(tab))
  expect friend.has_text(css("main"), warning) and not friend.value("Policy").contains("img-src")
}

// Copy link asks first about stray text.

test "a link with mistakes is shown first, and only copied if that's agreed" {
  set_time_limit(120s)
  shown = "Content-Security-Policy: defualt-src 'self'; img-src 'slef'"
  tab = open_with("defualt-src 'self'; img-src 'slef'")
  tab.click("Copy link")
  expect tab.has_text(css("dialog"), "Check this text for secrets")
  expect tab.texts(css("dialog p")) == [shown] and tab.copied() is none
  expect tab.is_focused("Cancel")
  tab.click("Cancel")
  expect tab.count(css("dialog")) == 0 and tab.copied() is none
  tab.click("Copy link")
  tab.press("escape")
  expect tab.count(css("dialog")) == 0 and tab.copied() is none

  copied = copied_link(tab, is_asked: true)
  friend = open_as_friend(copied)
  expect friend.value("Policy") == shown and friend.texts(css(".tally")) == ["Ignored: 2"]

  // One yes doesn't cover the next link.
  tab.type("Policy", "img-src TOKEN=SECRET")
  tab.click("Copy link")
  expect tab.is_visible("Copy anyway") and tab.copied() == copied
}

test "a link with only a redundant entry and a repeat is copied at once" {
  tab = open_with("img-src * a.example; img-src b.example")
  tab.click("Copy link")
  expect tab.count(css("dialog")) == 0 and tab.copied() is not none
}

test "opening other work withdraws the question, and copies nothing" {
  tab = open_with("img-src 'slef'")
  tab.click("Copy link")
  tab.visit("/#{`{"pasted":"img-src TOKEN=SECRET"}`.percent_encode()}")
  expect tab.value("Policy") == "img-src TOKEN=SECRET"
  expect tab.count(css("dialog")) == 0 and tab.copied() is none
}
