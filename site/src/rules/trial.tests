import ./helpers { request }
import ./paste

fn script_trial(text: Str, typed: Str) -> Trial {
  hold_trial(paste.read_paste(text).policies, request(:script, typed))
}

fn clues(text: Str, typed: Str) -> List<Clue> { script_trial(text, typed).hearings[0].clues }

test "every entry that's about addresses is compared, part by part" {
  hearing = script_trial(
    "script-src 'self' 'nonce-a' a.example:81/b/ data: https:",
    "a.example/c",
  ).hearings[0]
  expect hearing.comparisons.map(it => it.entry) == ["'self'", "a.example:81/b/", "data:", "https:"]
  expect hearing.comparisons.map(it => it.failed) == [[:host], [:port, :path], [:scheme], []]
  expect hearing.clues == []
}

test "an entry that nearly matches is a clue" {
  expect clues("script-src *.a.example b.example", "a.example") == [:bare_domain("*.a.example")]
  expect clues("script-src 'self'", "www.shop.example") == [:subdomain("'self'")]
  expect clues("script-src a.example/js", "a.example/js/b") == [:missing_slash("a.example/js")]
  expect clues("script-src a.example", "a.example:81") == [:one_part_differs("a.example", :port)]
}

test "a directive that had no say is a clue" {
  expect clues("default-src 'self'; img-src *; script-src b.example; script-src *", "/a.js")
    == [:replaced(:default_src), :ignored(:script_src, :repeated)]
}

test "a report-only policy sees an address before it's upgraded" {
  text = "script-src https:; upgrade-insecure-requests\nContent-Security-Policy-Report-Only: script-src https:"
  held = script_trial(text, "http://a.example")
  expect held.hearings.map(it => it.ruling) == [:listed, :not_listed]
  expect held.blockers == []
}

test "an entry that can't be compared is a clue" {
  expect clues("script-src 'a.example'", "a.example")
    == [:unreadable("'a.example'", :needless_quotes)]
}
