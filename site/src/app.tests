import test_tabs { BrowserTab, css, open_tab }
import ./helpers { doubtful_paste, open_with }

with test_tabs

fn in_row(tab: BrowserTab, kind: Str, part: Str) -> List<Text> {
  tab.texts(css("[data-kind={kind}] {part}"))
}

// What was found in the paste.

test "with no policy, the page says what to paste" {
  tab = open_with("")
  expect tab.is_visible("Paste a policy to begin")
  tab.type("Policy", "hello")
  expect tab.is_visible("There's no policy in that text")
}

test "a header below the policy changes no row, and leaves nothing to tidy" {
  tab = open_with("""
    HTTP/2 200
    content-security-policy: default-src 'self'; object-src 'none'
    report-to: \{"group":"csp","max_age":86400}
    """)
  expect tab.texts(css(".found li")) == ["Policy 1 2 directives"]
  expect tab.is_visible("Skipped 2 lines of the paste")
  expect in_row(tab, "object", ".reach") == ["All blocked"]
  tab.click("By directive")
  expect tab.is_visible("There's nothing that the page can safely tidy.")
}

test "a config that unsets the header and then sets it gets the verdicts of what it sets" {
  tab = open_with("""
    Header unset Content-Security-Policy
    Header always set Content-Security-Policy "default-src 'self'; img-src *"
    """)
  expect tab.texts(css(".found li")) == ["Policy 1 2 directives"]
  expect tab.is_visible("Skipped 1 line of the paste")
  expect in_row(tab, "image", ".reach") == ["Any host"]
  tab.click("Test an address")
  tab.type("Resource address", "https://evil.example/a.js")
  expect tab.texts(css(".verdict h2")) == ["This script is blocked"]
}

// By resource.

test "the first visit explains the example, row by row" {
  tab = open_tab("/")
  expect tab.texts(css(".governor")) == [
    "script-src", "style-src", "img-src", "child-src", "default-src", "default-src", "default-src",
    "child-src", "default-src", "object-src", "script-src", "script-src", "script-src", "style-src",
    "style-src",
  ]
  expect tab.texts(css(".reach")) == [
    "Listed sources", "Listed sources", "Any host", "Listed sources", "Listed sources",
    "Listed sources", "Listed sources", "Listed sources", "Listed sources", "All blocked",
    "By nonce or hash", "All blocked", "All blocked", "All allowed", "All allowed",
    "Not restricted", "Not restricted", "Not restricted",
  ]
  expect tab.texts(css(".tally")) == ["Redundant: 2", "Ignored: 2"]
  expect in_row(tab, "worker", "li") == ["worker-src not set", "child-src"]
  expect in_row(tab, "form", ".remark")
    == ["No directive limits these, and default-src never does."]
}

test "a row marks what's redundant or ignored, and says why" {
  tab = open_with("default-src 'self'; img-src 'none' a.cdn.example *.cdn.example data; img-src *")
  expect in_row(tab, "image", "[data-mark=plain]") == ["*.cdn.example"]
  expect in_row(tab, "image", ".note") == [
    "Ignored 'none' counts only when it's the sole entry.",
    "Redundant a.cdn.example is already covered by *.cdn.example.",
    "Likely slip data is read as the name of a host. You probably meant data:, with a colon.",
    "Ignored img-src * It repeats an earlier directive, and only the first counts.",
  ]
  expect in_row(tab, "font", ".entry") == ["'self'"]
  expect in_row(tab, "font", ".note") == []
  expect tab.texts(css(".tally")) == ["Redundant: 1", "Ignored: 2", "Likely slip: 1"]
}

test "what's redundant follows the site's address" {
  tab = open_with("img-src 'self' shop.example")
  expect tab.texts(css("[data-mark=redundant]")) == ["shop.example"]
  tab.type("Your site's address", "localhost:3000")
  expect tab.texts(css("#site-hint")) == ["'self' stands for http://localhost:3000."]
  expect tab.texts(css("[data-mark=redundant]")) == []
  tab.type("Your site's address", "my shop")
  expect tab.has_text(css("#site-hint"), "That isn't a web address.")
  expect in_row(tab, "image", ".governor") == ["img-src"]
}

test "each policy has its own line in a row" {
  tab = open_with("""
    HTTP/2 200
    content-security-policy: default-src *
    content-security-policy-report-only: img-src 'none'; font-src 'none'
    """)
  expect tab.texts(css(".found li"))
    == ["Policy 1 1 directive", "Policy 2, report only 2 directives"]
  expect tab.is_visible("Skipped 1 line of the paste")
  expect in_row(tab, "image", ".governor") == ["default-src", "img-src"]
  expect in_row(tab, "image", ".reach") == ["Any host"]
}

test "a directive that's dropped isn't called unset, and a misspelled one is still shown" {
  tab = open_with("default-src *; img-src ‘self’; scirpt-src 'none'")
  expect in_row(tab, "image", "li") == ["img-src ignored", "default-src"]
  expect tab.texts(css(".strays del")) == ["scirpt-src 'none'"]
}

test "a colon after a bare policy's first directive is explained" {
  tab = open_with("default-src: 'self'; img-src *")
  expect tab.texts(css(".strays del")) == ["default-src: 'self'"]
  expect tab.has_text(css(".strays"), "that it has no colon")
}

test "a sandbox blocks a plugin, but not an object that holds a page" {
  remark = "The sandbox directive blocks any object that needs a plugin, such as a PDF."
  tab = open_with("sandbox")
  expect in_row(tab, "object", ".reach") == ["Any host"]
  expect in_row(tab, "object", ".remark") == [remark]
  tab.click("Test an address for objects")
  tab.type("Resource address", "a.example/b.html")
  expect tab.texts(css(".verdict h2")) == ["This object is allowed"]
  tab.type("Resource address", "a.example/b.pdf")
  expect tab.texts(css(".reason")) == [remark, "No directive limits frames."]
}

test "the row for objects names the directive for frames, which restricts them too" {
  remark = "Unless it's a picture, an object also has to get past NAME, as a frame."
  tab = open_with("frame-src 'none'")
  expect in_row(tab, "object", ".reach") == ["Any host"]
  expect in_row(tab, "object", ".remark")
    == ["No directive limits these as objects.", remark.replace("NAME", "frame-src")]
  tab.type("Policy", "default-src 'self'; object-src https://docs.example")
  expect in_row(tab, "object", ".governor") == ["object-src"]
  expect in_row(tab, "object", ".remark") == [remark.replace("NAME", "default-src")]
  tab.type("Policy", "Content-Security-Policy-Report-Only: child-src 'none'")
  expect in_row(tab, "object", ".reach") == ["Not restricted"]
}

test "'trusted-types-eval' counts once an enforced policy requires Trusted Types" {
  written = "script-src 'self' 'trusted-types-eval'"
  required = "require-trusted-types-for 'script'"
  missing = "'trusted-types-eval' counts only if an enforced policy has {required}, and none does."
  cases: List<(Text, Text, List<Text>)> = [
    (written, "All blocked", [missing]),
    ("{written}; {required}", "By trusted code", []),
    ("{written}, {required}", "By trusted code", []),
    ("{written}, {required}; script-src 'unsafe-inline'", "All blocked", []),
    ("{written}\n\nContent-Security-Policy-Report-Only: {required}", "All blocked", [missing]),
    ("script-src 'self'", "All blocked", []),
  ]
  for (text, summary, remarks) in cases {
    tab = open_with(text)
    expect in_row(tab, "eval", ".reach") == [summary]
    expect in_row(tab, "eval", ".missing") == remarks and tab.count(css(".missing")) == remarks.size
  }
}

test "only the row where eval goes by trust adds that Chromium may run any string" {
  written = "script-src 'strict-dynamic' 'trusted-types-eval'"
  tab = open_with("{written}; require-trusted-types-for 'script'")
  expect in_row(tab, "eval", ".reach") == ["By trusted code"]
  expect in_row(tab, "eval", ".caveat")
    == ["Once 'trusted-types-eval' counts, Chromium may run any string, and not only trusted code."]
  expect in_row(tab, "worker", ".reach") == ["By trusted code"] and tab.count(css(".caveat")) == 1
  tab.type("Policy", written)
  expect tab.count(css(".caveat")) == 0
}

// By directive.

test "each directive says what it governs, and the tidy copy leaves nothing more to tidy" {
  tab = open_with("script-src 'self' shop.example; child-src *; script-src *; report-uri /r")
  tab.click("By directive")
  expect tab.texts(css(".purpose")) == [
    "Governs scripts, inline scripts, event handlers, eval().",
    "Governs frames, workers.",
    "Sends reports of violations to these addresses.",
  ]
  expect tab.texts(css(".ignored del")) == ["script-src *"]

  tidy = "Content-Security-Policy: script-src 'self'; child-src *; report-uri /r"
  tab.click(css(".tidy button"))
  expect tab.copied() == tidy
  tab.type("Policy", tidy)
  expect tab.is_visible("There's nothing that the page can safely tidy.")
}

test "each policy has its own directives and its own count of notes" {
  tab = open_with("img-src a.example, font-src b.example b.example")
  tab.click("By directive")
  expect tab.texts(css(".directive dt")) == ["img-src", "font-src"]
  expect tab.texts(css(".found li:last-child .tally")) == ["Redundant: 1"]
  expect tab.count(css(".tally")) == 1
}

test "there's no tidy copy until the site is known, since a bare host takes its scheme" {
  tab = open_with("img-src a.example https:")
  tab.click("By directive")
  expect tab.count(css(".tidy button")) == 1
  for site in ["", "http://shop.example"] {
    tab.type("Your site's address", site)
    expect tab.count(css(".tidy button")) == 0
  }
}

// The warnings about a paste.

fn warnings_on_every_tab(tab: BrowserTab) -> List<Text> {
  first = tab.texts(css("main > .alert"))
  for panel in ["Test an address", "By directive", "Violations", "By resource"] {
    tab.click(panel)
    expect tab.texts(css("main > .alert")) == first
  }

  first
}

fn warned_of(tab: BrowserTab) -> List<Text> {
  tab.texts(css("main > .alert")).map(text => text.words_n(4)[..3].join(" "))
}

test "a policy in a variable gets no verdict, and the page says what to paste" {
  tab = open_with("""
    set $csp "default-src 'self'; img-src *";
    add_header Content-Security-Policy $csp always;
    """)
  expect tab.texts(css(".found li")) == []
  expect tab.is_visible("Skipped 2 lines of the paste")
  expect tab.is_visible("The policy is in a variable")
  expect tab.has_text(css("main"), "Paste its value, or the response's headers.")
  expect not tab.is_visible("Test an address")
}

test "answers about a written policy say that one in a variable is left out" {
  written = `add_header Content-Security-Policy "img-src *";`
  tab = open_with("add_header Content-Security-Policy $csp;\n{written}")
  expect tab.has_text(
    css("main .alert"),
    "Another policy is in a variable, and these answers leave it out.",
  )
  expect in_row(tab, "image", ".reach") == ["Any host"]
  tab.type("Policy", written)
  expect tab.count(css("main .alert")) == 0
}

test "a second Header set still counts, under a warning" {
  set_time_limit(120s)
  first = `Header set Content-Security-Policy "default-src 'none'"`
  second = `Header set Content-Security-Policy "default-src 'self'"`
  tab = open_with("{first}\n{second}")
  expect tab.count(css(".found li")) == 2
  expect warnings_on_every_tab(tab) == [
    "A later Header set, edit or unset in the config may replace or change a policy, so the server may send something else. Paste the response's headers to be sure.",
  ]
  for text in [
    "Header unset Content-Security-Policy\n{second}",
    "{first}\n{second.replace("Policy", "Policy-Report-Only")}",
  ] {
    expect open_with(text).count(css("main > .alert")) == 0
  }
}

test "a nonce's placeholder is read as it's written, under a warning" {
  set_time_limit(120s)
  for placeholder in [`${nonce}`, `{{ nonce }}`] {
    tab = open_with("script-src 'self' 'nonce-{placeholder}' 'unsafe-inline'")
    expect in_row(tab, "inline_script", ".reach") == ["All allowed"]
    expect warnings_on_every_tab(tab) == [
      "A nonce looks like a placeholder, so the server may send something else. A real nonce would turn 'unsafe-inline' off, and one that's sent like this doesn't work. Paste the response's headers to be sure.",
    ]
  }
}

test "the warnings keep their order, and a later response settles only the variable's" {
  var tab = open_with(doubtful_paste)
  expect tab.count(css(".found li")) == 1
  expect warned_of(tab)
    == ["A browser ignores", "Another policy is", "A later Header", "A nonce looks"]

  tab = open_with("{doubtful_paste}\n\nHTTP/2 200\ncontent-security-policy: img-src *")
  expect tab.count(css(".found li")) == 2
  expect warned_of(tab) == ["A browser ignores", "A later Header", "A nonce looks"]
}

test "with no policy, an ignored tag is warned of above the variable" {
  lines = doubtful_paste.lines()
  tab = open_with("{lines[0]}\n{lines[3]}")
  expect tab.count(css(".found li")) == 0 and warned_of(tab) == ["A browser ignores"]
  expect tab.texts(css("main > .alert + .empty h2")) == ["The policy is in a variable"]
}

// The whole page.

test "the README's example runs as it's shown" {
  set_time_limit(120s)
  first = "script-src 'self' *.cdn.example js.cdn.example"
  tab = open_with("default-src 'self'; {first}; script-src *")
  tab.type("Your site's address", "https://shop.example")
  expect in_row(tab, "image", ".governor") == ["default-src"]
  expect in_row(tab, "script", "[data-mark=redundant]") == ["js.cdn.example"]
  expect in_row(tab, "script", "del") == ["script-src *"]

  tab.click("Test an address for scripts")
  tab.type("Resource address", "https://cdn.example/app.js")
  expect tab.texts(css(".verdict h2")) == ["This script is blocked"]
  expect tab.texts(css(".clue"))[0]
    == "*.cdn.example matches only subdomains, and never cdn.example itself."
  tab.click(css(".suggestion button"))
  suggested = "{first} https://cdn.example/app.js"
  expect tab.copied() == suggested
  tab.type("Policy", "default-src 'self'; {suggested}; script-src *")
  expect tab.texts(css(".verdict h2")) == ["This script is allowed"]
}

test "every panel fits a phone, even with long entries" {
  set_time_limit(120s)
  long = "https://{"a".repeat(60)}.example/{"b".repeat(90)}"
  tab = open_with("default-src {long} {long}; {long}")
  tab.resize(360, 800)
  for panel in ["Test an address", "By directive", "By resource"] {
    tab.click(panel)
    expect not tab.overflows_horizontally(css("html"))
  }
}

test "random use doesn't break the page" {
  set_time_limit(120s)
  open_tab("/").run_random_steps(60)
}
