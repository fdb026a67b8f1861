// The parts that tests build a response's headers from.
import json
import ../policy { Delivery, Policy }

pub const report_to_value = `{"group":"csp","max_age":86400}`

// The ways that tools print a header.
pub table Form          | before: Str | between: Str {
  curl                  | ""          | ": "
  verbose_curl          | "< "        | ": "
  indented              | "  "        | ": "
  unspaced              | ""          | ":"
  alternate             | ""          | "\n"
  alternate_with_colons | ""          | ":\n"
  alternate_with_tabs   | ""          | "\n\t"
  tabbed_columns        | ""          | "\t"
  spaced_columns        | "  "        | "   "
  one_space             | ""          | " "
}

// Most of these could pass for a directive, a scheme or the policy's own header.
pub const other_names: List<Text> = [
  "set-cookie", "report-to", "Report-To", "Referrer Policy", "date", "via", "link", "sandbox",
  "referrer", "img-src", "upgrade-insecure-requests", "x-image-src", "data", "https",
  "file-extension", "x-content-security-policy", "content-security-policy-id", "trace.id",
  ":status", "it's",
]

// And these for a policy, a tag, a status line, a comment or a line of config.
const other_values: List<Text> = [
  "session=SECRET; Path=/",
  report_to_value,
  "SECRET",
  "",
  "a=b; sandbox",
  "sandbox",
  "script-src 'none'",
  "Content-Security-Policy",
  "ETag, Content-Security-Policy, Location",
  "</a.css>; rel=preload",
  `<meta http-equiv="Content-Security-Policy" content="font-src a">`,
  "<!--",
  `"SECRET`,
  "HTTP/1.1 proxy",
  "#fff",
  "86400",
  "SECRET  sandbox",
  "see Content-Security-Policy below",
  `set $csp "`,
]

pub const some_policies: List<Text> = [
  "default-src 'self'; object-src 'none'", "img-src https: data:;", "upgrade-insecure-requests",
  "report-to csp; font-src a", "scirpt-src a", "default-src: 'self'; img-src *",
]

pub type Sent = other(name: u8, value: u8) | policy(pick: u8, is_report_only: Bool)

pub fn Sent.header(self) -> Text {
  match self {
    :other(pick, _) => other_names[pick % other_names.size]
    :policy(_, false) => "Content-Security-Policy"
    :policy(_, true) => "Content-Security-Policy-Report-Only"
  }
}

fn Sent.value(self) -> Text {
  match self {
    :other(_, pick) => other_values[pick % other_values.size]
    :policy(pick, _) => some_policies[pick % some_policies.size]
  }
}

pub fn Sent.text(self, form: Form) -> Text { @header() + form.between + @value() }

pub fn policies_sent(headers: [Sent]) -> List<Policy> {
  headers.filter_map(header => {
    :policy(_, is_report_only) = header else return none
    policy.read_policy(header.value(), delivery: Delivery { is_report_only })
  })
}

// Leaves out any header that's also just what a wrapped policy has for one entry.
pub fn unlike_entries(headers: [Sent], form: Form) -> List<Sent> {
  headers.filter(header => header.text(form).trim() is not "data:" | "https:" | "trace.id:86400")
}

pub fn printed(headers: [Sent], form: Form, has_status: Bool = true) -> Text {
  status: List<Text> = if has_status { ["HTTP/2 200"] } else { [] }
  lines = status + unlike_entries(headers, form).map(header => header.text(form))
  lines.map(line => form.before + line).join("\r\n")
}

// An empty value can't be seen on the last line, so there'd be two ways to pair those above.
pub fn pairs_two_ways(headers: [Sent], form: Form) -> Bool {
  printed(headers, form).trim_suffix("\t").ends_with("\n")
    and headers.any(header => header.value() == "Content-Security-Policy")
}

// The ways that tools write headers as JSON. A part has no brackets round it.
pub table JsonForm | is_part: Bool | whole: Str              | header: Str {
  pairs            | false         | "[HEADERS]"             | `{"name": NAME, "value": VALUE}`
  values_first     | false         | "[HEADERS]"             | `{"value": VALUE, "comment": "", "Key": NAME}`
  vercel           | false         | `{"headers": [{"source": "/(.*)", "headers": [HEADERS]}]}` | `{"key": NAME, "value": VALUE}`
  har              | false         | `{"response": {"status": 200, "headers": [HEADERS]}}` | `{"name": NAME, "value": VALUE}`
  curl_lists       | false         | `{HEADERS}`             | "NAME: [VALUE]"
  members          | false         | `{HEADERS}`             | "NAME: VALUE"
  tuples           | false         | "[HEADERS]"             | "[NAME, VALUE]"
  one_member       | true          | `"headers": [HEADERS],` | `{"name": NAME, "value": VALUE}`
  some_pairs       | true          | "HEADERS,"              | `{"name": NAME, "value": VALUE}`
  some_lists       | true          | "HEADERS"               | "NAME: [VALUE]"
  some_members     | true          | "HEADERS,"              | "NAME: VALUE"
}

pub type Spread = one_line | line_for_each_header | line_for_each_value

pub fn in_json(headers: [Sent], form: JsonForm, spread: Spread) -> Text {
  template = spread_out(form.header, spread)
  written = headers.map(header => {
    template
      .replace("NAME", json.quote(header.header()))
      .replace("VALUE", json.quote(header.value()))
  })

  between = if spread == :one_line { ", " } else { ",\n" }
  spread_out(form.whole, spread).replace("HEADERS", written.join(between))
}

fn spread_out(template: Str, spread: Spread) -> Text {
  if spread != :line_for_each_value { return template }
  template
    .replace("\{", "\{\n  ")
    .replace("[", "[\n  ")
    .replace(", ", ",\n  ")
    .replace("}", "\n}")
    .replace("]", "\n]")
}
