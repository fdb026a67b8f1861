import json
import ./address { Address }
import ./kinds { Kind }
import ./mend { Mended }
import ./paste
import ./pile
import ./policy { Policy, read_policy }
import ./triage
import ./verdict { Request }
import ./violation { Violation }

pub const shop = Address { scheme: "https", host: "shop.example", path: "/" }

pub fn request(kind: Kind, typed: Str) -> Request {
  Request { kind, site: shop, target: address.read_resource(typed, shop) }
}

pub const meta_tag = `<meta http-equiv="Content-Security-Policy" content="img-src 'none'">`

// The text of each policy in a paste.
pub fn found_in(pasted: Str) -> List<Text> {
  paste.read_paste(pasted).policies.map(it => it.text())
}

// These are few and alike, so that generated directives and entries often overlap.
const some_names: List<Text> = [
  "default-src", "script-src", "script-src-elem", "script-src-attr", "style-src", "img-src",
  "child-src", "worker-src", "style-src-attr", "IMG-SRC", "scirpt-src",
]

const some_entries: List<Text> = [
  "'self'", "'none'", "*", "https:", "http:", "data:", "shop.example", "a.example", "*.a.example",
  "b.a.example", "http://a.example", "a.example:*", "a.example:8443", "a.example/js/",
  "a.example/js/a.js", "'unsafe-inline'", "'unsafe-eval'", "'unsafe-hashes'", "'strict-dynamic'",
  "'nonce-abc'", "'sha256-abc'", "'typo'", "‘self’", "wss:", "ws://*", "'trusted-types-eval'",
]

const some_addresses: List<Text> = [
  "/a", "a.example/js/a.js", "a.example/b", "b.a.example", "a.example:8443", "http://a.example",
  "data:,", "wss://a.example",
]

// Each pick is a directive's name and its entries.
pub fn policy_from(picks: [(u8, List<u8>)]) -> Policy {
  directives = picks.map(((name, entries)) => {
    words = entries.map(entry => some_entries[entry % some_entries.size])
    "{some_names[name % some_names.size]} {words.join(" ")}"
  })

  read_policy(directives.join(";"))
}

pub fn sample_requests() -> List<Request> {
  plain = [Kind.script, :style, :image, :frame, :worker].flat_map(
    kind => some_addresses.map(typed => request(kind, typed))
  )
  script = request(:script, "c.example")
  plain + [
    Request { ..script, nonce: "abc" },
    Request { ..request(:style, "c.example"), nonce: "abc" },
    Request { ..script, hashes: ["sha256-abc"] },
    Request { ..script, is_added_by_script: true },
    Request { ..request(:image, "a.example/b"), is_redirected: true },
  ]
}

// Pastes the headers and tags that Chromium is sent for a recorded case.
pub fn policies_in_case(field: Str) -> List<Policy> {
  lines = field.split_text(" + ").map(written => {
    rest = written.trim_prefix("meta ")
    suffix = if rest.starts_with("report-only ") { "-Report-Only" } else { "" }
    text = rest.trim_prefix("report-only ")
    if written.starts_with("meta ") {
      "<meta http-equiv=\"Content-Security-Policy{suffix}\" content=\"{text}\">"
    } else {
      "Content-Security-Policy{suffix}: {text}"
    }
  })

  paste.read_paste(lines.join("\n")).policies
}

// Puts a letter in uppercase wherever `bits` has a one.
pub fn in_mixed_case(text: Str, bits: u16) -> Text {
  List
    .filled_by(text.size, at => {
      letter = text[at..at + 1]
      if ((bits >> (at % 16)) & 1) == 1 { letter.upper_ascii() } else { Text(letter) }
    })
    .join("")
}

const some_labels: List<Text> = ["a", "www", "cdn-2", "9", "xn--caf-dma", "self", "https"]

pub fn host_from(picks: [u8]) -> Text {
  labels = picks[..min(picks.size, 10)].map(pick => "{some_labels[pick % some_labels.size]}.")
  "{labels.join("")}example"
}

// How a part of a path may be written, and its one canonical spelling.
pub table Segment | written: Str     | canonical: Str {
  plain           | "js"             | "js"
  capital         | "App.JS"         | "App.JS"
  escaped         | "%61%2db"        | "a-b"
  accented        | "%c3%a9"         | "%C3%A9"
  twice_escaped   | "%252e"          | "%252e"
  starred         | "*.a"            | "*.a"
  with_host       | "b@c.example:81" | "b@c.example:81"
  with_address    | "http://b"       | "http://b"
}

pub table Scheme | usual_port: Int {
  http           | 80
  https          | 443
  ws             | 80
  wss            | 443
}

// A `csp-report` from the shop's cart, of what `directive` blocked.
pub fn report(directive: Str, blocked: Str) -> Text {
  json.fill(
    `{"csp-report":{"document-uri":"https://shop.example/cart","effective-directive":?,"blocked-uri":?}}`,
    Text(directive),
    Text(blocked),
  )
}

pub fn reports(directive: Str, addresses: [Str]) -> List<Text> {
  addresses.map(blocked => report(directive, blocked))
}

pub fn image_report() -> Text { report("img-src", "https://b.example/a.png") }

pub fn script_report(blocked: Str) -> Text { report("script-src-elem", blocked) }

pub fn tiles() -> List<Text> {
  ["a", "b", "c"].map(label => report("img-src", "https://{label}.tile.maps.example/1.png"))
}

pub const some_hash = "'sha256-bhHHL3z2vDgxUt0W3dWQOrprscmda2Y5pLsLg4GF+pI='"

pub const attribute_note = "Note that hashes do not apply to event handlers, style attributes and javascript: navigations unless the 'unsafe-hashes' keyword is present."

// Chromium's message for inline code, where `action` is such as "Executing inline script".
pub fn inline_message(action: Str, hash: Str = some_hash, note: Str = "") -> Text {
  "{action} violates the following Content Security Policy directive 'default-src 'self''. Either the 'unsafe-inline' keyword, a hash ({hash}), or a nonce ('nonce-...') is required to enable inline execution. {note} The action has been blocked."
}

pub fn violation_in(text: Str) -> Violation { pile.read_pile(text, shop).rows[0].violation }

// What Tick all makes of these policies.
pub fn mended_by(pasted: Str, violations: [Text], uses_wildcards: Bool = false) -> List<Mended> {
  policies = paste.read_paste(pasted).policies
  rows = pile.read_pile(violations.join("\n"), shop).rows
  judgments = rows.map(row => triage.judge(row.violation, policies, shop))
  mend.mend_all(policies, judgments, shop, uses_wildcards)
}
