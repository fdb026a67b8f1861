import ./address { Address }
import ./kinds { Kind }
import ./paste
import ./policy { Policy, read_policy }
import ./verdict { Request }

pub const shop = Address { scheme: "https", host: "shop.example", path: "/" }

pub fn request(kind: Kind, typed: Str) -> Request {
  Request { kind, site: shop, target: address.read_resource(typed, shop) }
}

// These are few and alike, so that generated directives and entries often overlap.
const some_names: List<Text> = [
  "default-src", "script-src", "script-src-elem", "script-src-attr", "style-src", "img-src",
  "child-src", "worker-src", "style-src-attr", "IMG-SRC", "scirpt-src",
]

const some_entries: List<Text> = [
  "'self'", "'none'", "*", "https:", "http:", "data:", "shop.example", "a.example", "*.a.example",
  "b.a.example", "http://a.example", "a.example:*", "a.example:8443", "a.example/js/",
  "a.example/js/a.js", "'unsafe-inline'", "'unsafe-eval'", "'unsafe-hashes'", "'strict-dynamic'",
  "'nonce-abc'", "'sha256-abc'", "'typo'", "‘self’",
]

const some_addresses: List<Text> = [
  "/a", "a.example/js/a.js", "a.example/b", "b.a.example", "a.example:8443", "http://a.example",
  "data:,",
]

// Each pick is a directive's name and its entries.
pub fn policy_from(picks: [(u8, List<u8>)]) -> Policy {
  directives = picks.map(((name, entries)) => {
    words = entries.map(entry => some_entries[entry % some_entries.size])
    "{some_names[name % some_names.size]} {words.join(" ")}"
  })

  read_policy(directives.join(";"))
}

pub fn sample_requests() -> List<Request> {
  plain = [Kind.script, :style, :image, :frame, :worker].flat_map(
    kind => some_addresses.map(typed => request(kind, typed))
  )
  script = request(:script, "c.example")
  plain + [
    Request { ..script, nonce: "abc" },
    Request { ..request(:style, "c.example"), nonce: "abc" },
    Request { ..script, hashes: ["sha256-abc"] },
    Request { ..script, is_added_by_script: true },
    Request { ..request(:image, "a.example/b"), is_redirected: true },
  ]
}

// Pastes the headers and tags that Chromium is sent for a recorded case.
pub fn policies_in_case(field: Str) -> List<Policy> {
  lines = field.split_text(" + ").map(written => {
    rest = written.trim_prefix("meta ")
    suffix = if rest.starts_with("report-only ") { "-Report-Only" } else { "" }
    text = rest.trim_prefix("report-only ")
    if written.starts_with("meta ") {
      "<meta http-equiv=\"Content-Security-Policy{suffix}\" content=\"{text}\">"
    } else {
      "Content-Security-Policy{suffix}: {text}"
    }
  })

  paste.read_paste(lines.join("\n")).policies
}
