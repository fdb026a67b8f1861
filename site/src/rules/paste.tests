fn found(text: Str) -> List<Text> {
  read_paste(text).policies.map(each => each.directives.map(it => it.text()).join("; "))
}

test "a bare policy may be wrapped, or in quotes" {
  expect found("default-src 'self';\r\nimg-src a\n  https: data:")
    == ["default-src 'self'; img-src a https: data:"]
  expect found(`"img-src 'self'";`) == ["img-src 'self'"]
  expect found("scirpt-src a") == ["scirpt-src a"]
}

test "a comma or a blank line begins another policy" {
  expect found("img-src a, img-src b,\n\nimg-src c") == ["img-src a", "img-src b", "img-src c"]
}

test "policies are picked out of a response's headers" {
  text = """
    < HTTP/2 200
    < content-security-policy: img-src a;
      font-src
      data: b
    < x-content-security-policy: img-src old
    < referrer-policy: no-referrer
    < Content-Security-Policy-Report-Only: img-src c; report-uri /content-security-policy
    < set-cookie: a=b; sandbox
    """
  expect found(text)
    == ["img-src a; font-src data: b", "img-src c; report-uri /content-security-policy"]
  expect read_paste(text).policies.map(it => it.delivery.is_report_only) == [false, true]
  expect read_paste(text).skipped.size == 4
}

test "a header's value may be on the line below its name" {
  expect found("Content-Security-Policy:\nimg-src a\nContent-Type:\ntext/html") == ["img-src a"]
  expect found("content-security-policy\nimg-src a\ncontent-type\ntext/html") == ["img-src a"]
  expect found("Content-Security-Policy:\n  img-src a;\n  font-src b") == ["img-src a; font-src b"]
}

test "a server's config gives up its policy, unless that's commented out" {
  expect found(`add_header Content-Security-Policy "img-src 'self';" always;`) == ["img-src 'self'"]
  expect found("Header set Content-Security-Policy \"\\\n img-src a; \\\n\n font-src b\"")
    == ["img-src a; font-src b"]
  expect found(`"Content-Security-Policy": "img-src a",`) == ["img-src a"]
  expect found(`header("Content-Security-Policy: img-src a");`) == ["img-src a"]
  expect found(`# add_header Content-Security-Policy "img-src a";`) == []
}

test "a meta tag gives up its policy, unless that's commented out" {
  text = """
    <head><title>Shop</title><META content="img-src &#39;self&#39;;
      font-src b" http-equiv='Content-Security-Policy'>
    <!--
    <meta http-equiv="Content-Security-Policy" content="img-src old">
    -->
    """
  expect found(text) == ["img-src 'self'; font-src b"]
  expect read_paste(text).policies[0].delivery == Delivery { is_meta_tag: true }
}

test "other text has no policy" {
  expect found("") == []
  expect read_paste("hello there\n\nContent-Security-Policy:") == Paste { skipped: ["hello there"] }
}

const scraps: List<Text> = [
  "Content-Security-Policy", "-Report-Only", ":", " ", "\n", "\"", "'", "<", ">", "<meta", "<!--",
  " content=", " http-equiv=", "img-src", ";", ",", "é", "\\",
]

test "no jumble gives an empty policy or a panic" (picks: List<u8>) {
  text = picks.map(pick => scraps[pick % scraps.size]).join("")
  expect read_paste(text).policies.all(it => not it.directives.is_empty())
}

test "a redirect's policy doesn't apply to the page that it leads to" {
  text = "HTTP/2 301\ncontent-security-policy: img-src a\n\nHTTP/2 200\ncontent-security-policy: img-src b"
  expect found(text) == ["img-src b"]
  expect read_paste(text).skipped == ["HTTP/2 301", "img-src a", "HTTP/2 200"]
}

test "an extension's scheme at the start of a line isn't a header" {
  expect found("Content-Security-Policy: img-src\nmoz-extension: a") == ["img-src moz-extension: a"]
}

test "a template's placeholder doesn't cut a meta tag short" {
  tag = `<meta http-equiv="Content-Security-Policy" content="script-src 'nonce-<%=n%>'; img-src a">`
  expect found(tag) == ["script-src 'nonce-<%=n%>'; img-src a"]
}

test "a policy is found among thousands of tags on one line" {
  tag = `<meta http-equiv="Content-Security-Policy" content="img-src a">`
  expect found("<p>Hello</p>".repeat(5000) + tag) == ["img-src a"]
}

const report = `{"group":"csp","max_age":86400}`

test "a Report-To header doesn't begin a policy" {
  others = ["HTTP/2 200", "report-to: {report}", "set-cookie: session=SECRET; Path=/"]
  text = "{others.join("\n")}\ncontent-security-policy: default-src 'self'"
  expect found(text) == ["default-src 'self'"]
  expect read_paste(text).skipped == others
}

test "a Report-To header doesn't join the policy above it" {
  status = each("HTTP/2 200\n", "")
  written = "default-src 'self'; object-src 'none'"
  expect found("{status}content-security-policy: {written}\nreport-to: {report}") == [written]
}

test "other headers on alternate lines give no policy" {
  colon = each("", ":")
  text = """
    Referrer Policy{colon}
    strict-origin
    content-security-policy{colon}
    default-src 'self'
    report-to{colon}
    {report}
    set-cookie{colon}
    session=SECRET; Path=/
    """
  expect found(text) == ["default-src 'self'"]
  expect read_paste(text).skipped.size == 6
}

test "a header that only mentions the policy's gives no policy" {
  text = """
    HTTP/2 200
    access-control-expose-headers: ETag, Content-Security-Policy, Location
    report-to: {report}
    """
  expect read_paste(text) == Paste { skipped: text.lines().map(line => Text(line)) }
}

test "a policy's own lines may look like headers" {
  expect found(
    "Content-Security-Policy: default-src 'self';\nreport-to csp;\nimg-src\nhttps: data:"
  ) == ["default-src 'self'; report-to csp; img-src https: data:"]
  expect found("Content-Security-Policy:\n  img-src a;\n  font-src: b;\n  media-src c")
    == ["img-src a; font-src: b; media-src c"]
  expect found("default-src: 'self'; img-src *") == ["default-src: 'self'; img-src *"]
}
