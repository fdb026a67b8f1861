import ../helpers { found_in }
import ../link
import ../paste { read_paste }
import ../policy { Delivery, Policy }

test "each header on a line gives its policy" {
  line = each(
    `response {"content-security-policy-report-only":"img-src 'none'","content-security-policy":"default-src 'self'"}`,
    `{'Content-Security-Policy-Report-Only': "img-src 'none'", 'Content-Security-Policy': "default-src 'self'", 'Set-Cookie': 'sid=SECRET'}`,
    `more_set_headers "Content-Security-Policy-Report-Only: img-src 'none'" "Content-Security-Policy: default-src 'self'";`,
  )
  expect read_paste(line).policies == [
    policy.read_policy("img-src 'none'", delivery: Delivery { is_report_only: true }),
    policy.read_policy("default-src 'self'"),
  ]
  expect not link.policy_text(line).contains("SECRET")
}

// The ways to write several headers on one line.
table Row | start: Str               | header: Str                       | between: Str | end: Str {
  python  | `{`                      | `'NAME': "VALUE"`                 | ", "         | "}"
  escaped | `INFO: {'Server': 'a', ` | "'NAME': 'ESCAPED'"               | ", "         | "}"
  ruby    | `{`                      | `"NAME" => "VALUE"`               | ", "         | "}"
  code    | `send({"a": b, `         | `"NAME": "VALUE"`                 | ", "         | "});"
  calls   | ""                       | `res.setHeader("NAME", "VALUE");` | " "          | ""
  php     | ""                       | `header("NAME: VALUE");`          | ""           | ""
  lua     | "more_set_headers "      | `"NAME: VALUE"`                   | " "          | ";"
  quoted  | "more_set_headers "      | "'NAME: ESCAPED'"                 | " "          | ";"
  nginx   | `location / { `          | `add_header NAME "VALUE" always;` | " "          | " }"
  wrapped | ""                       | "add_header NAME \"\nVALUE\";"    | " "          | ""
  logfmt  | "12:00:01 status=200 "   | `NAME="VALUE"`                    | " "          | ""
  json    | ""                       | `{"NAME": "VALUE"}`               | ""           | ""
  logged  | "12:00:01 "              | `got={"NAME": ["VALUE"]}`         | ", "         | ""
}

table Neighbor | header: Str                           | value: Str {
  enforced     | "Content-Security-Policy"             | "img-src 'self' HOST; font-src b"
  report_only  | "content-security-policy-report-only" | "report-uri /content-security-policy/HOST"
  older        | "X-Content-Security-Policy"           | "img-src SECRET; font-src b"
  cookie       | "Set-Cookie"                          | "sid=SECRET; sandbox"
  exposed      | "Access-Control-Expose-Headers"       | "ETag, Content-Security-Policy, SECRET"
}

test "a line gives the policy of each of its headers, in order, and no other" (
  neighbors: List<Neighbor>,
) {
  all = neighbors + [Neighbor.enforced]
  values = List.filled_by(all.size, at => all[at].value.replace("HOST", "host-{at}"))
  var expected = List<Policy>()
  for at, neighbor in all {
    if headers.delivery_by(neighbor.header) is some(delivery) {
      expected.push(policy.read_policy(values[at], delivery: delivery))
    }
  }

  for row in Row.all {
    if row == :wrapped and all.size > expected.size { continue }
    written = List.filled_by(
      all.size,
      at => row.header
        .replace("NAME", all[at].header)
        .replace("VALUE", values[at])
        .replace("ESCAPED", values[at].replace("'", `\'`)),
    )
    line = row.start + written.join(row.between) + row.end
    expect (line, read_paste(line).policies) == (line, expected)
  }
}

test "headers with no quotes may share a line of a log, which ends their policies" {
  prefix = each("", "got ", "12:00:01 INFO ")
  between = each(" ", ", ", "; ", "\t")
  line = "{prefix}Content-Security-Policy-Report-Only: img-src a; font-src b{between}Content-Security-Policy: default-src 'self'"
  expect found_in("{line}\n12:00:02 GET https://evil.example/a.js")
    == ["img-src a; font-src b", "default-src 'self'"]
}

test "the header's name in a value, a comment or another command begins no policy" {
  for (text, expected) in [
    (
      "Content-Security-Policy: Content-Security-Policy: img-src a",
      "Content-Security-Policy: img-src a",
    ),
    (
      `add_header Content-Security-Policy "Content-Security-Policy: img-src a";`,
      "Content-Security-Policy: img-src a",
    ),
    (
      "HTTP/2 200\ncontent-security-policy: img-src a Content-Security-Policy: sandbox",
      "img-src a Content-Security-Policy: sandbox",
    ),
    (
      `set("Content-Security-Policy", "img-src a"); // set("Content-Security-Policy", "sandbox");`,
      "img-src a",
    ),
    (
      `add_header Content-Security-Policy sandbox; # a; add_header Content-Security-Policy "img-src a";`,
      "sandbox",
    ),
    (
      `add_header Content-Security-Policy "img-src a"; proxy_set_header Content-Security-Policy "sandbox";`,
      "img-src a",
    ),
    (
      `add_header Content-Security-Policy "img-src a"; set $a "Content-Security-Policy: sandbox";`,
      "img-src a",
    ),
    (
      "more_clear_headers 'Content-Security-Policy' 'A' 'Content-Security-Policy';\nimg-src a",
      "img-src a",
    ),
  ] {
    expect (text, found_in(text)) == (text, [expected])
  }
}

test "a line of markup isn't split into commands" {
  expect found_in("add_header <metaContent-Security-Policyadd_header Content-Security-Policy") == []
  expect found_in(", <p> Content-Security-Policy: img-src a Content-Security-Policy: img-src b")
    == ["img-src a", "img-src b"]
  expect found_in("<!-- {`add_header Content-Security-Policy "img-src a"; `.repeat(2)}-->") == []
}
