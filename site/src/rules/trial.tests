import ./address
import ./helpers { request }
import ./kinds { Kind }
import ./overview
import ./paste
import ./review

const browser_cases: Str = embed "browser_cases.txt"

fn script_trial(text: Str, typed: Str) -> Trial {
  hold_trial(paste.read_paste(text).policies, request(:script, typed))
}

fn clues(text: Str, typed: Str) -> List<Clue> { script_trial(text, typed).own_hearing(0).clues }

test "every entry that's about addresses is compared, part by part" {
  hearing = script_trial("script-src 'self' 'nonce-a' a.example:81/b/ data: https:", "a.example/c")
    .own_hearing(0)
  expect hearing.comparisons.map(it => it.entry) == ["'self'", "a.example:81/b/", "data:", "https:"]
  expect hearing.comparisons.map(it => it.failed) == [[:host], [:port, :path], [:scheme], []]
  expect hearing.clues == []
}

test "an entry that nearly matches is a clue" {
  expect clues("script-src *.a.example b.example", "a.example") == [:bare_domain("*.a.example")]
  expect clues("script-src 'self'", "www.shop.example") == [:subdomain("'self'")]
  expect clues("script-src a.example/js", "a.example/js/b") == [:missing_slash("a.example/js")]
  expect clues("script-src a.example", "a.example:81") == [:one_part_differs("a.example", :port)]
}

test "a directive that had no say is a clue" {
  expect clues("default-src 'self'; img-src *; script-src b.example; script-src *", "/a.js")
    == [:replaced(:default_src), :ignored(:script_src, :repeated)]
}

test "a report-only policy sees an address before it's upgraded" {
  text = "script-src https:; upgrade-insecure-requests\nContent-Security-Policy-Report-Only: script-src https:"
  held = script_trial(text, "http://a.example")
  expect held.hearings.flatten().map(it => it.ruling) == [:listed, :not_listed]
  expect held.blockers == []
}

test "an entry that can't be compared is a clue" {
  expect clues("script-src 'a.example'", "a.example")
    == [:unreadable("'a.example'", :needless_quotes)]
}

fn made_by(how: Str, take plain: Request) -> Request {
  match how.words().list() {
    [] => plain
    ["redirected"] => Request { ..plain, is_redirected: true }
    ["added"] => Request { ..plain, is_added_by_script: true }
    ["nonce", nonce] => Request { ..plain, nonce }
    ["integrity", hash] => Request { ..plain, hashes: source.read_integrity(hash) }
    else => panic("a case is made in a way that isn't known")
  }
}

fn outcome(held: Trial) -> Text {
  if held.blockers.any(index => held.own_hearing(index).ruling == :sandboxed) { return "sandboxed" }
  if not held.blockers.is_empty() { return "blocked" }
  if held.transport == :mixed_content { return "mixed" }
  if held.has_refusal() { "reported" } else { "allowed" }
}

test "the rules agree with Chromium" {
  var site = helpers.shop, tried = 0
  for line in browser_cases.lines() {
    if line.is_empty() or line.starts_with("#") { continue }
    if line.strip_prefix("site ") is some(typed) {
      site = address.read_site(typed)
      continue
    }

    fields = line.split_text(" | ")
    kind = Kind.from_name(fields[1]) else panic("a case has an unknown kind")
    plain = Request { kind, site, target: address.read_resource(fields[3], site) }
    policies = helpers.policies_in_case(fields[2])
    answer: Text = match kinds.exemption(kind, plain.target.scheme) {
      none => outcome(hold_trial(policies, made_by(fields.get(4) else "", plain)))
      some(:blank_page) => "allowed"
      some(:inline_code) => {
        is_blocked = policies.any(it => overview.reach(it, :inline_script, site, false) == :blocked)
        if is_blocked { "blocked" } else { "allowed" }
      }
    }

    expect (line, answer) == (line, fields[0])
    tried += 1
  }

  expect tried > 170
}

test "a lone entry has no note exactly when it allows the address that it names" {
  for kind in Kind.all.filter(it => it.has_address) {
    for path in ["", "/", "/b", "/b/"] {
      typed = "https://a.example{path}"
      parsed = policy.read_policy("{kinds.fallbacks(kind)[0].text()} {typed}")
      has_note = review.review_policy(parsed, helpers.shop)[0].findings[0].is_notable()
      is_allowed = hold_trial([parsed], request(kind, typed)).blockers.is_empty()
      expect (parsed.text(), has_note) == (parsed.text(), not is_allowed)
    }
  }
}
