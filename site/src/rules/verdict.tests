import ./helpers { request }
import ./policy { Delivery, read_policy }
import ./source
import ./upgrade

const browser_cases: Str = embed "browser_cases.txt"

test "a specific directive replaces the default completely" {
  parsed = read_policy("default-src 'self'; img-src cdn.example")
  expect ruling(parsed, request(:image, "/logo.png")) == :not_listed
  expect ruling(parsed, request(:image, "cdn.example/logo.png")) == :listed
  expect ruling(parsed, request(:font, "/a.woff")) == :listed
  expect ruling(parsed, request(:form, "evil.example")) == :unrestricted
}

test "a repeated directive neither adds to the first nor takes from it" {
  parsed = read_policy("img-src a.example; img-src b.example")
  expect ruling(parsed, request(:image, "a.example")) == :listed
  expect ruling(parsed, request(:image, "b.example")) == :not_listed
}

test "every policy has to allow a resource" {
  policies = [
    read_policy("img-src a.example b.example"),
    read_policy("default-src b.example c.example"),
  ]
  expect is_allowed(policies, request(:image, "b.example"))
  expect blockers(policies, request(:image, "a.example")) == [1]
  expect blockers(policies, request(:image, "c.example")) == [0]
  expect blockers(policies, request(:image, "d.example")) == [0, 1]
}

test "a report-only policy objects without blocking" {
  parsed = read_policy("img-src 'none'", delivery: Delivery { is_report_only: true })
  expect ruling(parsed, request(:image, "/a.png")) == :not_listed
  expect is_allowed([parsed], request(:image, "/a.png"))
}

test "'strict-dynamic' sets addresses aside, for scripts alone" {
  parsed = read_policy("default-src 'self' 'strict-dynamic' 'nonce-abc'")
  script = request(:script, "/app.js")
  expect ruling(parsed, script) == :needs_trust
  expect ruling(parsed, Request { ..script, nonce: "abc" }) == :by_nonce
  expect ruling(parsed, Request { ..script, nonce: "ABC" }) == :needs_trust
  expect ruling(parsed, Request { ..script, is_added_by_script: true }) == :by_trust
  expect ruling(parsed, request(:image, "/a.png")) == :listed
}

test "every hash in an integrity attribute has to be listed" {
  parsed = read_policy("script-src 'sha256-abc'")
  script = request(:script, "/app.js")
  expect ruling(parsed, script) == :not_listed
  expect ruling(parsed, Request { ..script, hashes: ["sha256-abc"] }) == :by_hash
  expect ruling(parsed, Request { ..script, hashes: ["sha256-abc", "sha384-d"] }) == :not_listed
}

test "a redirect excuses the path, but not the host" {
  parsed = read_policy("img-src a.example/pictures/")
  expect ruling(parsed, Request { ..request(:image, "a.example/b"), is_redirected: true })
    == :listed
  expect ruling(parsed, Request { ..request(:image, "b.example/b"), is_redirected: true })
    == :not_listed
}

test "a sandbox stops what it doesn't permit" {
  parsed = read_policy("default-src *; sandbox allow-forms")
  expect ruling(parsed, request(:script, "/app.js")) == :sandboxed
  expect ruling(parsed, request(:object, "/a.pdf")) == :sandboxed
  expect ruling(parsed, request(:form, "/send")) == :unrestricted
  expect ruling(parsed, request(:image, "/a.png")) == :listed
}

fn made_by(how: Str, take plain: Request) -> Request {
  match how.words().list() {
    [] => plain
    ["redirected"] => Request { ..plain, is_redirected: true }
    ["added"] => Request { ..plain, is_added_by_script: true }
    ["nonce", nonce] => Request { ..plain, nonce }
    ["integrity", hash] => Request { ..plain, hashes: [hash].filter_map(source.read_hash) }
    else => panic("a case is made in a way that isn't known")
  }
}

test "the rules agree with Chromium" {
  var site = helpers.shop, tried = 0
  for line in browser_cases.lines() {
    if line.is_empty() or line.starts_with("#") { continue }
    if line.strip_prefix("site ") is some(typed) {
      site = address.read_site(typed)
      continue
    }

    fields = line.split_text(" | ")
    kind = Kind.from_name(fields[1]) else panic("a case has an unknown kind")
    policies = fields[2].split_text(",").map(text => read_policy(text))
    plain = Request { kind, site, target: address.read_resource(fields[3], site) }
    sent = upgrade.as_sent(policies, made_by(fields.get(4) else "", plain))
    expect (line, is_allowed(policies, sent)) == (line, fields[0] == "allowed")
    tried += 1
  }

  expect tried > 100
}
