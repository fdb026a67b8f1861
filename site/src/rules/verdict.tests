import ./helpers { request }
import ./policy { Delivery, read_policy }

test "a specific directive replaces the default completely" {
  parsed = read_policy("default-src 'self'; img-src cdn.example")
  expect ruling(parsed, request(:image, "/logo.png")) == :not_listed
  expect ruling(parsed, request(:image, "cdn.example/logo.png")) == :listed
  expect ruling(parsed, request(:font, "/a.woff")) == :listed
  expect ruling(parsed, request(:form, "evil.example")) == :unrestricted
}

test "a repeated directive neither adds to the first nor takes from it" {
  parsed = read_policy("img-src a.example; img-src b.example")
  expect ruling(parsed, request(:image, "a.example")) == :listed
  expect ruling(parsed, request(:image, "b.example")) == :not_listed
}

test "every policy has to allow a resource" {
  policies = [
    read_policy("img-src a.example b.example"),
    read_policy("default-src b.example c.example"),
  ]
  expect is_allowed(policies, request(:image, "b.example"))
  expect blockers(policies, request(:image, "a.example")) == [1]
  expect blockers(policies, request(:image, "c.example")) == [0]
  expect blockers(policies, request(:image, "d.example")) == [0, 1]
}

test "a report-only policy objects without blocking" {
  parsed = read_policy("img-src 'none'", delivery: Delivery { is_report_only: true })
  expect ruling(parsed, request(:image, "/a.png")) == :not_listed
  expect is_allowed([parsed], request(:image, "/a.png"))
}

test "'strict-dynamic' sets addresses aside, for scripts alone" {
  parsed = read_policy("default-src 'self' 'strict-dynamic' 'nonce-abc'")
  script = request(:script, "/app.js")
  expect ruling(parsed, script) == :needs_trust
  expect ruling(parsed, Request { ..script, nonce: "abc" }) == :by_nonce
  expect ruling(parsed, Request { ..script, nonce: "ABC" }) == :needs_trust
  expect ruling(parsed, Request { ..script, is_added_by_script: true }) == :by_trust
  expect ruling(parsed, request(:image, "/a.png")) == :listed
}

test "every hash in an integrity attribute has to be listed" {
  parsed = read_policy("script-src 'sha256-abc'")
  script = request(:script, "/app.js")
  expect ruling(parsed, script) == :not_listed
  expect ruling(parsed, Request { ..script, hashes: ["sha256-abc"] }) == :by_hash
  expect ruling(parsed, Request { ..script, hashes: ["sha256-abc", "sha384-d"] }) == :not_listed
}

test "a redirect excuses the path, but not the host" {
  parsed = read_policy("img-src a.example/pictures/")
  expect ruling(parsed, Request { ..request(:image, "a.example/b"), is_redirected: true })
    == :listed
  expect ruling(parsed, Request { ..request(:image, "b.example/b"), is_redirected: true })
    == :not_listed
}

test "a sandbox stops what it doesn't permit" {
  parsed = read_policy("default-src *; sandbox allow-forms")
  expect ruling(parsed, request(:script, "/app.js")) == :sandboxed
  expect ruling(parsed, request(:object, "/a.pdf")) == :sandboxed
  expect ruling(parsed, request(:form, "/send")) == :unrestricted
  expect ruling(parsed, request(:image, "/a.png")) == :listed
}

test "from text to verdict, a wildcard allows subdomains and never the bare domain" (
  labels: List<u8>,
  entry_capitals: u16,
  typed_capitals: u16,
) {
  domain = helpers.host_from(labels)
  parsed = read_policy(helpers.in_mixed_case("img-src *.{domain}", entry_capitals))
  for (typed, expected) in [
    ("https://a.DOMAIN/b", true),
    ("https://a.b.DOMAIN:443", true),
    ("https://DOMAIN", false),
    ("https://badDOMAIN", false),
    ("https://a.DOMAIN.evil", false),
    ("https://a.DOMAIN@DOMAIN", false),
    ("https://DOMAIN/a.DOMAIN", false),
    ("https://DOMAIN#a.DOMAIN", false),
  ] {
    text = helpers.in_mixed_case(typed.replace("DOMAIN", domain), typed_capitals)
    expect (text, is_allowed([parsed], request(:image, text))) == (text, expected)
  }
}
