import ./helpers { found_in, meta_tag }
import ./link
import ./paste/responses { Form, some_policies }

test "a bare policy may be wrapped, or in quotes" {
  expect found_in("default-src 'self';\r\nimg-src a\n  https: data:")
    == ["default-src 'self'; img-src a https: data:"]
  expect found_in(`"img-src 'self'";`) == ["img-src 'self'"]
  expect found_in("scirpt-src a") == ["scirpt-src a"]
}

test "a comma or a blank line begins another policy" {
  expect found_in("img-src a, img-src b,\n\nimg-src c") == ["img-src a", "img-src b", "img-src c"]
}

test "a meta tag gives up its policy, unless that's commented out" {
  text = """
    <head><title>Shop</title><META content="img-src &#39;self&#39;;
      font-src b" http-equiv='Content-Security-Policy'>
    <!--
    <meta http-equiv="Content-Security-Policy" content="img-src old">
    -->
    """
  expect found_in(text) == ["img-src 'self'; font-src b"]
  expect read_paste(text).policies[0].delivery == Delivery { is_meta_tag: true }
}

test "markup may be cut short, or have a config or headers round it" {
  expect found_in(meta_tag.trim_suffix(">")) == ["img-src 'none'"]
  expect found_in("<body>\n<script>\n\nContent-Security-Policy: img-src a") == ["img-src a"]
  section = `<If "%{HTTP_HOST} == 'a' && %{TIME_HOUR} > 1">`
  expect found_in("{section}\nHeader set Content-Security-Policy \"img-src a\"\n</If>")
    == ["img-src a"]
}

test "other text has no policy" {
  expect found_in("") == []
  expect read_paste("hello there\n\nContent-Security-Policy:") == Paste { skipped: ["hello there"] }
}

const scraps: List<Text> = [
  "Content-Security-Policy", "-Report-Only", ":", " ", "\n", "\"", "'", "<", ">", "<meta", "<!--",
  " content=", " http-equiv=", "img-src", ";", ",", "é", "\\", "add_header ", "<body>", "</body>",
  "<script>", "HTTP/2 200", "&#", "\r", "\u{feff}", `{`, "}", "[", "]", `"name":`, `"value":`, "$ ",
]

test "no jumble gives an empty policy or a panic" (picks: List<u8>) {
  text = picks.map(pick => scraps[pick % scraps.size]).join("")
  expect read_paste(text).policies.all(it => not it.directives.is_empty())
}

test "a redirect's policy doesn't apply to the page that it leads to" {
  text = "HTTP/2 301\ncontent-security-policy: img-src a\n\nHTTP/2 200\ncontent-security-policy: img-src b"
  expect found_in(text) == ["img-src b"]
  expect read_paste(text).skipped == ["HTTP/2 301", "img-src a", "HTTP/2 200"]
  expect found_in(text.trim_prefix("HTTP/2 301")) == ["img-src b"]
}

test "a template's placeholder doesn't cut a meta tag short" {
  tag = `<meta http-equiv="Content-Security-Policy" content="script-src 'nonce-<%=n%>'; img-src a">`
  expect found_in(tag) == ["script-src 'nonce-<%=n%>'; img-src a"]
  expect found_in("<head>{tag}") == found_in(tag)
  expect found_in("script-src 'nonce-<script-nonce>'") == ["script-src 'nonce-<script-nonce>'"]
}

test "a policy is found among thousands of tags on one line" {
  tag = `<meta http-equiv="Content-Security-Policy" content="img-src a">`
  expect found_in("<p>Hello</p>".repeat(5000) + tag) == ["img-src a"]
}

test "with no status line or well-known header, a paragraph is a bare policy" {
  for text in [
    "default-src: 'self';\nreport-to: csp;\nreport-url: /r",
    "script-src\n  unsafe-inline\n  my-app:\n  a.example",
    "report-to\ncsp; img-src a",
  ] {
    expect found_in(text) == [text.words().list().join(" ")]
    expect found_in("HTTP/2 200\nserver: a\n\nPolicy:\n{text}") == found_in(text)
  }

  expect found_in("img-src a\nset-cookie: session=SECRET") == ["img-src a"]
  expect found_in("note: see Content-Security-Policy below") == []
}

test "what curl -v says about a cookie doesn't join the policy above it" {
  text = """
    < HTTP/1.0 200 OK
    < Content-Security-Policy: default-src 'self'
    * Added cookie session="SECRET" for domain shop.example, path /, expire 0
    < Set-Cookie: session=SECRET
    """
  expect found_in(text) == ["default-src 'self'"]
}

const curl_notes: List<Text> = [
  `* Added cookie session="SECRET" for domain shop.example, path /, expire 0`,
  "* TLSv1.2 (IN), TLS header, Supplemental data (23):",
  "*   Trying 192.0.2.1:443...",
  `{ [5 bytes data]`,
  `} [5 bytes data]`,
  "> GET / HTTP/2",
  "> cookie: session=SECRET; referrer=mail",
  "> Content-Security-Policy: font-src a",
]

test "curl's notes and requests change no policy, wherever they fall" (notes: List<(u8, u8)>) {
  // A terminal may drop the space from the blank line that ends a response.
  for blank in ["< ", "<"] {
    var lines: List<Text> = [
      "< HTTP/2 301", "< content-security-policy: img-src old", blank, "< HTTP/2 200",
      "< content-security-policy: img-src a", "< content-security-policy:", "< x-empty:",
      "< content-security-policy: font-src", blank,
    ]
    for (place, pick) in notes {
      lines.insert(place % (lines.size + 1), curl_notes[pick % curl_notes.size])
    }

    expect found_in(lines.join("\r\n")) == ["img-src a", "font-src"]
    expect not read_paste(lines.join("\r\n")).warnings.has(:variable)
  }
}

test "a meta tag above a response still counts" {
  expect found_in("{meta_tag}\n\nHTTP/2 200\ncontent-security-policy: img-src *")
    == ["img-src 'none'", "img-src *"]
}

test "every sort of paste keeps its policy, in any order" (places: (u8, u8, u8, u8)) {
  pieces: List<(u8, Text, Text)> = [
    (places.0, "HTTP/2 200\ncontent-security-policy: font-src a", "font-src a"),
    (places.1, meta_tag, "img-src 'none'"),
    (places.2, `add_header Content-Security-Policy "media-src a";`, "media-src a"),
    (places.3, "frame-src a", "frame-src a"),
  ]
  shuffled = pieces.sorted_by(piece => piece.0)
  expect found_in(shuffled.map(piece => piece.1).join("\n\n")) == shuffled.map(piece => piece.2)
}

test "a meta tag is read as a browser reads it" {
  for attributes in [
    `content="img-src https:&#x2F;&#x2F;a &#X27;self&#39;" http-equiv="Content-Security-Policy"`,
    `http-equiv="Content-Security-Policy"content="img-src https://a 'self'"`,
    `id="a content=b" content  = "img-src https://a 'self'" http-equiv=content-security-policy`,
  ] {
    expect found_in("<meta {attributes}>") == ["img-src https://a 'self'"]
  }
}

const other_markup: List<Text> = [
  "<!doctype html>",
  "<title>\nReferrer; sandbox</title>",
  `<meta name="token" content="SECRET">`,
  "<script><!--\nrun()\n// --></script>",
  `<script>if (a<b) { quote = '"' }</script>`,
  "<script>\ntrack(\{\nreferrer: document.referrer,\ntoken: 'SECRET' })\n</script>",
  "<style>\n#a \{ color: red }</style>",
  "<!--\n\nContent-Security-Policy: font-src a\n-->",
  "<BODY>\nSandbox keys: SECRET\n<meta http-equiv=content-security-policy content=sandbox></BODY>",
  `{% block head %}`,
  "\n",
]

test "the rest of a page neither hides its meta tag nor adds a policy" (
  before: List<u8>,
  after: List<u8>,
) {
  parts =
    [before, after].map(picks => picks.map(pick => other_markup[pick % other_markup.size]).join(""))
  expect found_in(parts.join(meta_tag)) == ["img-src 'none'"]
}

test "a tag after a directive doesn't make its line markup" {
  text = "default-src 'self'; {each("<!-- note -->", "<script>", "<meta>")}"
  expect found_in(text) == [text]
}

test "a line of markup isn't split into commands" {
  expect found_in("add_header <metaContent-Security-Policyadd_header Content-Security-Policy") == []
  expect found_in(", <p> Content-Security-Policy: img-src a Content-Security-Policy: img-src b")
    == ["img-src a", "img-src b"]
  expect found_in("<!-- {`add_header Content-Security-Policy "img-src a"; `.repeat(2)}-->") == []
}

test "a shell's prompt ends the policy above it" {
  prompt = each(
    "$ curl -H 'Authorization: Bearer SECRET' https://api.example/",
    "ann@laptop:~/shop$ export TOKEN=SECRET",
    "ann@laptop shop % curl -u ann:SECRET https://api.example/",
  )
  expect read_paste("content-security-policy: default-src 'self'\n{prompt}")
    == Paste { policies: [policy.read_policy("default-src 'self'")], skipped: [prompt] }
}

const prompts: List<Text> = [
  "$",
  "  $",
  "ann@laptop:~/shop$",
  "ann@laptop shop %",
  "root@10.0.0.1:/etc#",
  "[a.b@web-1 ~]$",
  `CORP\ann@PC MINGW64 ~`,
]

// Most of these would mean something in a paste.
const commands: List<Text> = [
  "",
  "export TOKEN=SECRET",
  `curl -H "Authorization: Bearer SECRET" https://api.example/`,
  "curl -sI --header SECRET shop.example | grep -i content-security-policy",
  "curl -H 'Content-Security-Policy: font-src SECRET'",
  "curl \\\n  -b 'session=SECRET; referrer=mail' \\\n  shop.example",
  "echo '{meta_tag}'",
  "echo add_header Content-Security-Policy a; add_header Content-Security-Policy SECRET",
]

test "a prompt's line is skipped, and changes no policy above or below it" (
  prompt_pick: u8,
  command_pick: u8,
  policy_pick: u8,
) {
  typed = "{prompts[prompt_pick % prompts.size]} {commands[command_pick % commands.size]}"
  written = some_policies[policy_pick % some_policies.size]
  var printouts: List<Text> = [
    written,
    `add_header Content-Security-Policy "POLICY`,
    "add_header Content-Security-Policy 'POLICY",
    "add_header Content-Security-Policy",
    `set $csp "POLICY`,
  ]
  for form in Form.all {
    header = "{form.before}content-security-policy{form.between}"
    cookie = "{form.before}set-cookie{form.between}a=SECRET; sandbox"
    printouts.extend([header, "{header}POLICY", "{header}POLICY\n{cookie}"])
  }

  for printout in printouts {
    printed = printout.replace("POLICY", written)
    for text in ["{printed}\n{typed}", "{typed}\n{printed}"] {
      pasted = read_paste(text)
      expect (text, pasted.policies) == (text, read_paste(printed).policies)
      expect not pasted.warnings.has(:variable)
      expect typed.lines().all(line => pasted.skipped.has(line.trim().trim_suffix("\\")))
    }
  }
}

test "an entry with an @ in it is no prompt" {
  for entry in [
    "https://cdn.example/npm/vue@3/", "cdn.example/npm/vue@3/", "mailto:a@b.example",
    "'nonce-@Model.Nonce'", "$hosts",
  ] {
    expect read_paste("Content-Security-Policy: script-src\n{entry}")
      == Paste { policies: [policy.read_policy("script-src {entry}")] }
  }
}

test "each header on a line gives its policy" {
  line = each(
    `response {"content-security-policy-report-only":"img-src 'none'","content-security-policy":"default-src 'self'"}`,
    `{'Content-Security-Policy-Report-Only': "img-src 'none'", 'Content-Security-Policy': "default-src 'self'", 'Set-Cookie': 'sid=SECRET'}`,
    `more_set_headers "Content-Security-Policy-Report-Only: img-src 'none'" "Content-Security-Policy: default-src 'self'";`,
  )
  expect read_paste(line).policies == [
    policy.read_policy("img-src 'none'", delivery: Delivery { is_report_only: true }),
    policy.read_policy("default-src 'self'"),
  ]
  expect not link.policy_text(line).contains("SECRET")
}

// The ways to write several headers on one line.
table Row | start: Str               | header: Str                       | between: Str | end: Str {
  python  | `{`                      | `'NAME': "VALUE"`                 | ", "         | "}"
  escaped | `INFO: {'Server': 'a', ` | "'NAME': 'ESCAPED'"               | ", "         | "}"
  ruby    | `{`                      | `"NAME" => "VALUE"`               | ", "         | "}"
  code    | `send({"a": b, `         | `"NAME": "VALUE"`                 | ", "         | "});"
  calls   | ""                       | `res.setHeader("NAME", "VALUE");` | " "          | ""
  php     | ""                       | `header("NAME: VALUE");`          | ""           | ""
  lua     | "more_set_headers "      | `"NAME: VALUE"`                   | " "          | ";"
  quoted  | "more_set_headers "      | "'NAME: ESCAPED'"                 | " "          | ";"
  nginx   | `location / { `          | `add_header NAME "VALUE" always;` | " "          | " }"
  wrapped | ""                       | "add_header NAME \"\nVALUE\";"    | " "          | ""
  logfmt  | "12:00:01 status=200 "   | `NAME="VALUE"`                    | " "          | ""
  json    | ""                       | `{"NAME": "VALUE"}`               | ""           | ""
  logged  | "12:00:01 "              | `got={"NAME": ["VALUE"]}`         | ", "         | ""
}

table Neighbor | header: Str                           | value: Str {
  enforced     | "Content-Security-Policy"             | "img-src 'self' HOST; font-src b"
  report_only  | "content-security-policy-report-only" | "report-uri /content-security-policy/HOST"
  older        | "X-Content-Security-Policy"           | "img-src SECRET; font-src b"
  cookie       | "Set-Cookie"                          | "sid=SECRET; sandbox"
  exposed      | "Access-Control-Expose-Headers"       | "ETag, Content-Security-Policy, SECRET"
}

test "a line gives the policy of each of its headers, in order, and no other" (
  neighbors: List<Neighbor>,
) {
  all = neighbors + [Neighbor.enforced]
  values = List.filled_by(all.size, at => all[at].value.replace("HOST", "host-{at}"))
  var expected = List<Policy>()
  for at, neighbor in all {
    if headers.delivery_by(neighbor.header) is some(delivery) {
      expected.push(policy.read_policy(values[at], delivery: delivery))
    }
  }

  for row in Row.all {
    if row == :wrapped and all.size > expected.size { continue }
    written = List.filled_by(
      all.size,
      at => row.header
        .replace("NAME", all[at].header)
        .replace("VALUE", values[at])
        .replace("ESCAPED", values[at].replace("'", `\'`)),
    )
    line = row.start + written.join(row.between) + row.end
    expect (line, read_paste(line).policies) == (line, expected)
  }
}

test "headers with no quotes may share a line of a log, which ends their policies" {
  prefix = each("", "got ", "12:00:01 INFO ")
  between = each(" ", ", ", "; ", "\t")
  line = "{prefix}Content-Security-Policy-Report-Only: img-src a; font-src b{between}Content-Security-Policy: default-src 'self'"
  expect found_in("{line}\n12:00:02 GET https://evil.example/a.js")
    == ["img-src a; font-src b", "default-src 'self'"]
}

test "the header's name in a value, a comment or another command begins no policy" {
  for (text, expected) in [
    (
      "Content-Security-Policy: Content-Security-Policy: img-src a",
      "Content-Security-Policy: img-src a",
    ),
    (
      `add_header Content-Security-Policy "Content-Security-Policy: img-src a";`,
      "Content-Security-Policy: img-src a",
    ),
    (
      "HTTP/2 200\ncontent-security-policy: img-src a Content-Security-Policy: sandbox",
      "img-src a Content-Security-Policy: sandbox",
    ),
    (
      `set("Content-Security-Policy", "img-src a"); // set("Content-Security-Policy", "sandbox");`,
      "img-src a",
    ),
    (
      `add_header Content-Security-Policy sandbox; # a; add_header Content-Security-Policy "img-src a";`,
      "sandbox",
    ),
    (
      `add_header Content-Security-Policy "img-src a"; proxy_set_header Content-Security-Policy "sandbox";`,
      "img-src a",
    ),
    (
      `add_header Content-Security-Policy "img-src a"; set $a "Content-Security-Policy: sandbox";`,
      "img-src a",
    ),
    (
      "more_clear_headers 'Content-Security-Policy' 'A' 'Content-Security-Policy';\nimg-src a",
      "img-src a",
    ),
  ] {
    expect (text, found_in(text)) == (text, [expected])
  }
}

test "a header in a comment or beside a tag, and a tag with no content, are listed as skipped" {
  header = "Content-Security-Policy: font-src a"
  for text in [
    "# {header}",
    "{meta_tag} {header}",
    "<p>{header}</p>",
    "HTTP/2 200 Content-Security-Policy: img-src a {header}",
    "Content-Security-Policy: img-src a\\r\\n{header}",
    `<meta http-equiv="Content-Security-Policy" value="font-src a">`,
    `{"content-security-policy": "img-src a" /* "content-security-policy": "font-src a" */}`,
  ] {
    expect (text, read_paste(text).skipped.any(line => line.contains("font-src a"))) == (text, true)
  }
}

const headers_and_tags: List<Text> = [
  "Content-Security-Policy: POLICY",
  `"Content-Security-Policy-Report-Only": "POLICY"`,
  "'Content-Security-Policy': 'POLICY'",
  `add_header Content-Security-Policy "POLICY";`,
  "add_header Content-Security-Policy \"\nPOLICY\";",
  "Header set Content-Security-Policy POLICY",
  `{"content-security-policy": "POLICY"}`,
  `[{"name": "content-security-policy", "value": "POLICY"}]`,
  `<meta http-equiv="Content-Security-Policy" content="POLICY">`,
]

const surroundings: List<Text> = [
  " ", ", ", "; ", "\n", "\n\n", " # ", "\n# ", " // ", " /* ", " */ ", "\n\{", "}", " log ",
  " 12:00:01 ", "\nHTTP/2 200\n", "\n$ ", "\nx-a: ", "<head>", "<p>", "<!--", "-->", "<noscript>",
]

test "every header or tag is either read or listed as skipped" (picks: List<(List<u8>, u8)>) {
  var text = ""
  for at, (before, pick) in picks {
    for each_pick in before[..min(before.size, 2)] {
      text += surroundings[each_pick % surroundings.size]
    }

    text += " "
      + headers_and_tags[pick % headers_and_tags.size].replace("POLICY", "img-src h{at}.a")
  }

  pasted = read_paste(text)
  shown = (pasted.policies.map(it => it.text()) + pasted.skipped).join("\n")
  lost = List.filled_by(picks.size, at => "h{at}.a").filter(host => not shown.contains(host))
  expect (text, lost) == (text, [])
}
