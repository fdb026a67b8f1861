import ../helpers { found_in, meta_tag }
import ../paste { Paste, read_paste }
import ./responses { Form, Sent, report_to_value, some_policies }

// Telling a policy's header from the others.

test "policies are picked out of a response's headers" {
  text = """
    < HTTP/2 200
    < content-security-policy: img-src a;
      font-src
      data: b
    < x-content-security-policy: img-src old
    < referrer-policy: no-referrer
    < Content-Security-Policy-Report-Only: img-src c; report-uri /content-security-policy
    < set-cookie: a=b; sandbox
    """
  expect found_in(text)
    == ["img-src a; font-src data: b", "img-src c; report-uri /content-security-policy"]
  expect read_paste(text).policies.map(it => it.delivery.is_report_only) == [false, true]
  expect read_paste(text).skipped.size == 4
}

test "a Report-To header doesn't begin a policy" {
  others = ["HTTP/2 200", "report-to: {report_to_value}", "set-cookie: session=SECRET; Path=/"]
  text = "{others.join("\n")}\ncontent-security-policy: default-src 'self'"
  expect found_in(text) == ["default-src 'self'"]
  expect read_paste(text).skipped == others
}

test "a Report-To header doesn't join the policy above it" {
  status = each("HTTP/2 200\n", "")
  written = "default-src 'self'; object-src 'none'"
  expect found_in("{status}content-security-policy: {written}\nreport-to: {report_to_value}")
    == [written]
}

test "other headers on alternate lines give no policy" {
  colon = each("", ":")
  text = """
    Referrer Policy{colon}
    strict-origin
    content-security-policy{colon}
    default-src 'self'
    report-to{colon}
    {report_to_value}
    set-cookie{colon}
    session=SECRET; Path=/
    """
  expect found_in(text) == ["default-src 'self'"]
  expect read_paste(text).skipped.size == 6
}

test "a header that only mentions the policy's gives no policy" {
  text = """
    HTTP/2 200
    access-control-expose-headers: ETag, Content-Security-Policy, Location
    report-to: {report_to_value}
    """
  expect read_paste(text) == Paste { skipped: text.lines().map(line => Text(line)) }
}

test "a common header gives no policy, even with no status line to show what it is" {
  form = each(Form.all)
  for (name, value) in [
    ("report-to", report_to_value),
    ("Referrer Policy", "strict-origin"),
    ("set-cookie", "a=SECRET; sandbox"),
    ("x-webkit-csp", "default-src 'self'"),
    ("vary", "ETag, Content-Security-Policy, Location"),
  ] {
    expect found_in("{form.before}{name}{form.between}{value}") == []
  }
}

test "a block of YAML gives up its policy, but another header's wrapped value doesn't" {
  expect found_in("X-Robots-Tag: none\ncontentSecurityPolicy: >-\n  img-src a") == ["img-src a"]
  expect found_in("X-WebKit-CSP: font-src b;\n  img-src a") == []
}

test "a heading, an empty value or an open quote hides no policy and adds none" {
  expect found_in("Response Headers\ncontent-security-policy\nsandbox\nserver\nnginx")
    == ["sandbox"]
  expect found_in("x-empty:\ncontent-security-policy: img-src a") == ["img-src a"]
  expect found_in("content-security-policy:\nreport-to: {report_to_value}") == []
  expect found_in("content-security-policy: \"img-src a\nset-cookie: SECRET") == ["img-src a"]
}

fn is_named_like_policy(sent: Sent) -> Bool {
  sent is :policy(_, _) or names.starts_with_directive(sent.header()) or sent.header().has('.')
}

fn is_named_like_heading(sent: Sent) -> Bool {
  sent.header() is "data" | "https" | "file-extension" | "it's"
}

test "a response gives just the policies that it sent, and the rest is skipped" (
  headers: List<Sent>,
  has_status: Bool,
) {
  for form in Form.all {
    if responses.pairs_two_ways(headers, form) { continue }

    // With nothing to show that these are headers, "sandbox a" is a line of a wrapped policy. A
    // plain word above the policy doesn't show it, since that may be a heading.
    first = headers.find_where(header => header is :policy(_, _)) else 0
    could_be_wrapped = form == :one_space
      and headers[..first].all(it => is_named_like_policy(it) or is_named_like_heading(it))
      and headers[first..].all(is_named_like_policy)

    // With no status line or policy beside it, "sandbox: a" is a bare policy with a slip.
    shows_status = could_be_wrapped or has_status or headers.all(header => header is :other(_, _))
    var skipped: List<Text> = if shows_status { ["HTTP/2 200"] } else { [] }
    for header in responses.unlike_entries(headers, form).filter(it => it is :other(_, _)) {
      for line in header.text(form).lines() {
        if not line.is_blank() { skipped.push(line.trim()) }
      }
    }

    expect read_paste(responses.printed(headers, form, has_status: shows_status))
      == Paste { policies: responses.policies_sent(headers), skipped }
  }
}

// A value that's wrapped, or below its name.

test "a header's value may be on the line below its name" {
  expect found_in("Content-Security-Policy:\nimg-src a\nContent-Type:\ntext/html") == ["img-src a"]
  expect found_in("content-security-policy\nimg-src a\ncontent-type\ntext/html") == ["img-src a"]
  expect found_in("Content-Security-Policy:\n  img-src a;\n  font-src b")
    == ["img-src a; font-src b"]
}

test "a policy that's wrapped below its header's name stays one policy" {
  expect found_in("Content-Security-Policy\ndefault-src 'self';\nimg-src *")
    == ["default-src 'self'; img-src *"]
}

test "an extension's scheme at the start of a line isn't a header" {
  expect found_in("Content-Security-Policy: img-src\nmoz-extension: a")
    == ["img-src moz-extension: a"]
}

test "a policy's own lines may look like headers" {
  expect found_in(
    "Content-Security-Policy: default-src 'self';\nreport-to csp;\nimg-src\nhttps: data:"
  ) == ["default-src 'self'; report-to csp; img-src https: data:"]
  expect found_in("Content-Security-Policy:\n  img-src a;\n  font-src: b;\n  media-src c")
    == ["img-src a; font-src: b; media-src c"]
  expect found_in("default-src: 'self'; img-src *") == ["default-src: 'self'; img-src *"]
}

test "a line that begins with a scheme stays in its policy if it reads as sources" {
  for line in [
    "data:", "data:;", "data: 'self'", "ws: localhost", "https://b", "b.example:443", "  data: b",
    "  mailto: tel:", "  my-host:8080",
  ] {
    expect found_in("Content-Security-Policy: img-src a\n{line}\nserver: c")
      == ["img-src a {line.trim().trim_suffix(";")}"]
  }
}

test "wrapping a header's value between its directives changes nothing" (
  form: Form,
  picks: List<u8>,
  has_status: Bool,
) {
  choices = ["img-src *", "report-to csp", "font-src https: data:", "scirpt-src a.example:81"]
  directives = ([u8(0)] + picks).map(pick => choices[pick % choices.size])
  status = if has_status { "{form.before}HTTP/2 200\n" } else { "" }
  header = "{form.before}Content-Security-Policy-Report-Only{form.between}"
  cookie = "{form.before}set-cookie{form.between}session=SECRET"
  expect read_paste("{status}{header}{directives.join(";\n    ")}\n{cookie}").policies
    == [policy.read_policy(directives.join(";"), delivery: Delivery { is_report_only: true })]
}

// Headers in columns, or with one space.

test "headers in columns don't run into the policy, which may be wrapped in its own column" {
  text = """
    Key                      Value
    Content-Security-Policy  default-src 'self';
                             img-src data:
    Authorization            Bearer SECRET
    Set-Cookie               session=SECRET; sandbox
    """
  expect found_in(text) == ["default-src 'self'; img-src data:"]
  expect found_in(text.replace("Key   ", "Header")) == found_in(text)
  expect found_in("HTTP/2 200\ndata\tsee Content-Security-Policy below") == []
  expect found_in("HTTP/2 200\nreport-to\tSECRET\nset-cookie\t") == []
  expect found_in("content-security-policy\timg-src a\nset-cookie\tsession=SECRET") == ["img-src a"]
  expect found_in("Content-Security-Policy img-src a\nSet-Cookie              SECRET")
    == ["img-src a"]
}

test "a policy or a config that's lined up in columns isn't taken for headers" {
  expect found_in("default-src  'self';\nreport-to    csp;\nimg-src\ta")
    == ["default-src 'self'; report-to csp; img-src a"]
  expect found_in("Content-Security-Policy  \"img-src a;\nfont-src b\"")
    == ["img-src a; font-src b"]
  expect found_in(
    "header \{\n X-Frame-Options          DENY\n Content-Security-Policy  \"img-src a\"\n}"
  ) == ["img-src a"]
}

test "headers with one space and no colon don't run into the policy" {
  other = each("set-cookie session=SECRET; sandbox", "authorization Bearer SECRET")
  header = "content-security-policy default-src 'self'"
  expect found_in(each("{header}\n{other}", "{other}\n{header}")) == ["default-src 'self'"]
}

test "a policy may still be wrapped after its name and one space" {
  for line in [
    "a.example b.example",
    "* data:",
    "localhost a",
    "'self'; font-src a",
    "font-src a",
  ] {
    expect found_in("Content-Security-Policy img-src\n{line}") == ["img-src {line}"]
  }
}

test "two empty headers don't hide that the next has one space" {
  expect found_in("HTTP/2 200\ndate\nvia\nset-cookie {meta_tag}") == []
  expect found_in("HTTP/2 200\n{"Referrer Policy sandbox\n".repeat(2)}set-cookie {meta_tag}") == []
}

// What's above them.

test "the command above a response is no policy" {
  command = "curl -I -b 'session=SECRET; referrer=mail' https://shop.example"
  expect found_in("{command}\nHTTP/2 200\ncontent-security-policy: img-src a") == ["img-src a"]
}

test "a wrapped policy under a plain heading is read whole" {
  written = "default-src 'self';\nscript-src https://cdn.example;\nimg-src *"
  expect read_paste("Our policy\nContent-Security-Policy {written}")
    == Paste { policies: [policy.read_policy(written)], skipped: ["Our policy"] }
}

const headings: List<Text> = [
  "Our policy", "our policy", "Policy", "Production:", "Server config", "From the wiki (2026)",
  "  Shop, since May", "Here is what we send:",
]

test "a heading changes no policy, however that's wrapped" (
  heading_picks: List<u8>,
  breaks: List<Bool>,
) {
  words = "default-src 'self' a.example; img-src * data:; report-to csp; sandbox".words().list()
  var written = ""
  for at, word in words {
    written += if at == 0 { "" } else if breaks.get(at) == true { "\n" } else { " " }
    written += word
  }

  above = heading_picks.map(pick => headings[pick % headings.size])
  for name in ["", "Content-Security-Policy: ", "content-security-policy-report-only "] {
    alone = read_paste(name + written)
    expect alone.policies.map(it => it.text()) == [words.join(" ")]
    expect read_paste((above + [name + written]).join("\n"))
      == Paste { ..alone, skipped: above.map(line => Text(line.trim())) }
  }
}

// What a server sent is taken as it is.

test "what a response sent is its policy, even if that's a variable's name" {
  expect found_in("HTTP/2 200\ncontent-security-policy: $csp") == ["$csp"]
}

test "quotes that a server sent are part of its policy" {
  expect found_in("HTTP/2 200\ncontent-security-policy: \"img-src 'none'\"") == [`"img-src 'none'"`]
}

test "a response's policy is read as it was sent, whatever is round it" (form: Form, pick: u8) {
  for (before, after) in [(`"`, `"`), (`"`, `" always;`), (`"`, ""), ("'", "'"), ("=;", "")] {
    value = "{before}{some_policies[pick % some_policies.size]}{after}"
    text = "{form.before}HTTP/2 200\n{form.before}content-security-policy{form.between}{value}"
    expect read_paste(text).policies == [policy.read_policy(value)]
  }
}
