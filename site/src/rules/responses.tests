// The parts that tests build a response's headers from.
pub const report = `{"group":"csp","max_age":86400}`

// The ways that tools print a header.
pub table Form          | before: Str | between: Str {
  curl                  | ""          | ": "
  verbose_curl          | "< "        | ": "
  indented              | "  "        | ": "
  unspaced              | ""          | ":"
  alternate             | ""          | "\n"
  alternate_with_colons | ""          | ":\n"
  alternate_with_tabs   | ""          | "\n\t"
  tabbed_columns        | ""          | "\t"
  spaced_columns        | "  "        | "   "
  one_space             | ""          | " "
}

// Most of these could pass for a directive, a scheme or the policy's own header.
pub const other_names: List<Text> = [
  "set-cookie", "report-to", "Report-To", "Referrer Policy", "date", "via", "link", "sandbox",
  "referrer", "img-src", "upgrade-insecure-requests", "x-image-src", "data", "https",
  "file-extension", "x-content-security-policy", "content-security-policy-id", "trace.id",
  ":status", "it's",
]

// And these for a policy, a tag, a status line, a comment or a line of config.
pub const other_values: List<Text> = [
  "session=SECRET; Path=/",
  report,
  "SECRET",
  "",
  "a=b; sandbox",
  "sandbox",
  "script-src 'none'",
  "Content-Security-Policy",
  "ETag, Content-Security-Policy, Location",
  "</a.css>; rel=preload",
  `<meta http-equiv="Content-Security-Policy" content="font-src a">`,
  "<!--",
  `"SECRET`,
  "HTTP/1.1 proxy",
  "#fff",
  "86400",
  "SECRET  sandbox",
  "see Content-Security-Policy below",
  `set $csp "`,
]

pub const some_policies: List<Text> = [
  "default-src 'self'; object-src 'none'", "img-src https: data:;", "upgrade-insecure-requests",
  "report-to csp; font-src a", "scirpt-src a", "default-src: 'self'; img-src *",
]

pub type Sent = other(name: u8, value: u8) | policy(pick: u8, is_report_only: Bool)
