import random
import ./helpers {
  image_report, inline_message, mended_by, report, reports, script_report, shop, some_hash, tiles,
}
import ./notes { Note }
import ./overview
import ./paste
import ./pile
import ./verdict { Request }
import ./violation { Violation }
import ./writing

fn texts(pasted: Str, violations: [Text], uses_wildcards: Bool = false) -> List<Text> {
  mended_by(pasted, violations, uses_wildcards: uses_wildcards)
    .map(it => if it.changes.is_empty() { "unchanged" } else { it.policy.text() })
}

test "new directives come first, sorted, and each copies the policy as it was pasted" {
  violations = [
    script_report("https://cdn.example/js/a.js?v=1"),
    report("worker-src", "blob"),
    report("img-src", "https://img.example/1.png"),
    report("img-src", "data"),
    report("img-src", "https://img.example/2.png"),
  ]
  expect texts("default-src 'self'; report-uri /r", violations) == [
    "img-src 'self' data: https://img.example; script-src 'self' https://cdn.example/js/a.js; worker-src 'self' blob:; default-src 'self'; report-uri /r",
  ]
}

test "only the policies that refuse a row change" {
  expect texts(
    "img-src 'none'; img-src c.example, default-src *, default-src 'self' 'unsafe-inline'",
    [image_report()],
  )
    == [
      "img-src https://b.example; img-src c.example",
      "unchanged",
      "img-src 'self' https://b.example; default-src 'self' 'unsafe-inline'",
    ]
}

test "no policy changes for a row that one of them can't allow" {
  expect texts("default-src 'self', script-src 'nonce-abc' 'strict-dynamic'", [
    script_report("https://cdn.example/a.js"),
  ]) == ["unchanged", "unchanged"]
}

test "everything else stays as it's written" {
  expect texts("bogus 1; IMG-SRC z.example z.example 'typo'; font-src 'none'; img-src 'none'", [
    image_report(),
  ])
    == [
      "bogus 1; IMG-SRC z.example z.example 'typo' https://b.example; font-src 'none'; img-src 'none'",
    ]
  expect texts("default-src 'none'; img-src ‘self’", [image_report()])
    == ["img-src https://b.example; default-src 'none'; img-src ‘self’"]
}

test "a hash goes where a script or a stylesheet would" {
  (code, style) =
    (inline_message("Executing inline script"), inline_message("Applying inline style"))
  expect texts("default-src 'self', script-src 'unsafe-inline'", [code])
    == ["script-src 'self' {some_hash}; default-src 'self'", "unchanged"]
  expect texts("script-src-elem 'self'; script-src 'unsafe-inline'", [
    script_report("https://c.example/a"),
    code,
  ]) == ["script-src-elem 'self' {some_hash} https://c.example/a; script-src 'unsafe-inline'"]
  expect texts("default-src 'strict-dynamic' 'unsafe-inline'", [style])
    == ["style-src {some_hash}; default-src 'strict-dynamic' 'unsafe-inline'"]
}

test "an address adds one entry, whatever it holds" {
  pasted = "script-src 'self'; worker-src 'none'"
  expect texts(pasted, [script_report("https://cdn.example/a.js;img-src *")])
    == ["script-src 'self' https://cdn.example/a.js%3Bimg-src%20*; worker-src 'none'"]
  expect texts(pasted, [script_report("https://cdn.example/a%2C 'unsafe-eval'\"<")])
    == ["script-src 'self' https://cdn.example/a%2C%20%27unsafe-eval%27%22%3C; worker-src 'none'"]
}

test "a folder leaves out its files, in either order" {
  both: List<Text> = [
    script_report("https://cdn.example/js/a.js"),
    script_report("https://cdn.example/js/"),
  ]
  for violations in [both, both.reversed()] {
    expect texts("script-src 'self'; worker-src 'none'", violations)
      == ["script-src 'self' https://cdn.example/js/; worker-src 'none'"]
  }
}

test "the additions are marked in the policy's own header or tag" {
  tag = `<meta http-equiv="Content-Security-Policy" content="default-src a/&amp;; font-src b">`
  violations = [
    script_report("https://c.example/a&b"), report("font-src", "data"), report("font-src", "blob"),
  ]
  parts = mended_by(tag, violations)[0].marked()
  expect parts.map(it => if it.mark == :plain { it.text } else { "[{it.text}]" }).join("")
    == `<meta http-equiv="Content-Security-Policy" content="[script-src] a/&amp; [https://c.example/a&amp;b]; default-src a/&amp;; font-src b [blob: data:]">`
}

test "an object is mended as an object and as a frame, whichever it needs" {
  embedded = report("object-src", each("https://docs.example/a.pdf", "https://docs.example"))
  expect texts("default-src 'self'", [embedded]) == [
    "frame-src 'self' https://docs.example; object-src 'self' https://docs.example; default-src 'self'",
  ]
  expect texts("default-src 'self'; object-src https://docs.example", [embedded]) == [
    "frame-src 'self' https://docs.example; default-src 'self'; object-src https://docs.example",
  ]
  expect texts("object-src 'none'; child-src *", [embedded])
    == ["object-src https://docs.example; child-src *"]
  expect texts("default-src 'self'", [report("object-src", "https://docs.example/a.png")])
    == ["object-src 'self' https://docs.example; default-src 'self'"]
}

fn shortened(violations: [Text], pasted: Str = "default-src 'self'") -> Text {
  texts(pasted, violations, uses_wildcards: true).join(", ")
}

test "three hosts on one domain become a wildcard, if that's asked for" {
  expect texts("default-src 'self'", tiles()) == [
    "img-src 'self' https://a.tile.maps.example https://b.tile.maps.example https://c.tile.maps.example; default-src 'self'",
  ]
  expect shortened(tiles()) == "img-src 'self' https://*.tile.maps.example; default-src 'self'"
  others = reports("img-src", [
    "https://www.maps.example/logo.png", "https://img.other.example/1.png", "data",
  ])
  expect shortened(tiles() + others)
    == "img-src 'self' data: https://*.maps.example https://img.other.example; default-src 'self'"
  expect shortened(["a", "b", "c"].map(it => report("img-src", "https://{it}.pics.co.uk/1.png")))
    == "img-src 'self' https://*.pics.co.uk; default-src 'self'"
}

test "hosts are counted by directive, by scheme and by policy" {
  images = reports("img-src", [
    "https://a.maps.example/1.png", "https://a.maps.example/2.png", "https://b.maps.example/1.png",
  ])
  expect shortened(images + [report("font-src", "https://c.maps.example/a.woff2")])
    == "font-src 'self' https://c.maps.example; img-src 'self' https://a.maps.example https://b.maps.example; default-src 'self'"
  expect shortened(reports("connect-src", [
    "wss://eu1.live.example/s", "wss://eu2.live.example/s", "wss://us1.live.example/s",
    "https://api.live.example/v1",
  ])) == "connect-src 'self' https://api.live.example wss://*.live.example; default-src 'self'"
  expect shortened(tiles(), pasted: "default-src 'self', img-src https://a.tile.maps.example")
    == "img-src 'self' https://*.tile.maps.example; default-src 'self', img-src https://a.tile.maps.example https://b.tile.maps.example https://c.tile.maps.example"
}

test "separate domains, IP addresses and scripts keep their entries" {
  violations = each(
    reports("img-src", [
      "https://www.one.co.uk", "https://www.two.co.uk", "https://www.three.co.uk",
    ]),
    reports("img-src", ["https://10.0.0.1", "https://11.0.0.1", "https://12.0.0.1"]),
    reports("img-src", ["https://a.com.", "https://b.com.", "https://c.com."]),
    ["a", "b", "c"].map(it => script_report("https://{it}.cdn.example/a.js")),
  )
  expect [shortened(violations)] == texts("default-src 'self'", violations)
  expect shortened(violations).count("https://") == 3
}

test "only six kinds get a wildcard" {
  shortening = ["img-src", "font-src", "media-src", "style-src-elem", "frame-src", "connect-src"]
  exact = ["script-src-elem", "worker-src", "manifest-src", "object-src", "form-action", "base-uri"]
  for directive in shortening[..] + exact {
    text = shortened(
      ["a", "b", "c"].map(it => report(directive, "https://{it}.cdn.example/1.png")),
      pasted: "default-src 'none'; form-action 'none'; base-uri 'none'",
    )
    expect (text.count("*"), text.count("https://"))
      == if shortening.has(directive) { (1, 1) } else { (0, 3) }
  }
}

test "what objects add for frames counts toward the frames' wildcard" {
  embedded = reports("object-src", ["https://a.docs.example/a.pdf", "https://b.docs.example"])
  expect shortened(embedded + [report("frame-src", "https://c.docs.example")])
    == "frame-src 'self' https://*.docs.example; object-src 'self' https://a.docs.example https://b.docs.example; default-src 'self'"
}

test "'self' isn't a host, and nor is one that it covers" {
  addresses = [
    "https://shop.example/", "wss://shop.example/", "https://a.shop.example",
    "https://b.shop.example", "wss://a.shop.example", "wss://b.shop.example",
  ]
  expect shortened(reports("connect-src", addresses), pasted: "connect-src 'none'")
    == "connect-src 'self' https://a.shop.example https://b.shop.example wss://a.shop.example wss://b.shop.example"
}

test "a pasted entry stays beside a wildcard that covers it, and an added one doesn't" {
  expect shortened(tiles(), pasted: "IMG-SRC z.tile.maps.example")
    == "IMG-SRC z.tile.maps.example https://*.tile.maps.example"
  addresses = [
    "http://a.m.example", "http://b.m.example", "http://c.m.example", "https://d.m.example",
  ]
  expect shortened(
    reports("img-src", addresses),
    pasted: "Content-Security-Policy-Report-Only: img-src 'none'",
  ) == "img-src http://*.m.example"
}

test "a host that the wildcard wouldn't match keeps its entry" {
  others = reports("img-src", [
    "https://tile.maps.example/1.png", "https://d.tile.maps.example:8443/1.png",
  ])
  expect shortened(tiles() + others, pasted: "img-src 'none'")
    == "img-src https://*.tile.maps.example https://d.tile.maps.example:8443 https://tile.maps.example"
}

// The rest tries the rules that must always hold, on the text that's copied.

const some_directives: List<Text> = [
  "script-src-elem", "style-src-elem", "img-src", "frame-src", "worker-src", "media-src",
  "connect-src", "object-src",
]

const some_addresses: List<Text> = [
  "https://c.example/js/a.js",
  "https://c.example/js/",
  "https://c.example",
  "https://shop.example/a",
  "http://c.example:8080/a",
  "http://c.example/a",
  "wss://shop.example/",
  "ws://c.example/",
  "data",
  "blob",
  "https://a.example/b",
  "https://a.example/b.png",
  "https://d.example/a;img-src *",
  "https://d.example/,default-src *",
  "https://d.example/\"><meta>&amp;",
  "https://d;e.example/",
  "https://d.example/%2A/$a/\\",
  "inline",
  "eval",
]

const some_hashes: List<Text> = ["'sha256-abc'", "'sha256-abd='", "'sha256-abd'", "'unsafe-inline'"]

type Refused = load(u8, u8) | inline_script(u8) | inline_style(u8)
type FewRefused = List<Refused> where it.size <= 8

table Ending | text: Str {
  plain      | ""
  default    | "; default-src 'self'"
  strict     | "; default-src 'unsafe-inline' 'strict-dynamic' 'unsafe-hashes'"
  lax        | "; default-src 'unsafe-inline' 'unsafe-eval' http://c.example:8080"
  upgrading  | "; default-src 'none'; upgrade-insecure-requests"
  sandboxed  | "; default-src 'self'; sandbox"
  embedding  | "; default-src 'self'; object-src c.example/js/ *.m.example data:"
}

data Written {
  picks: List<(u8, List<u8>)>,
  ending: Ending,
  is_report_only: Bool,
  is_meta_tag: Bool,
}

type FewWritten = List<Written> where 1 <= it.size <= 3

fn paste_of(written: [Written]) -> Text {
  written
    .map(
      it => writing.delivered(
        helpers.policy_from(it.picks).text() + it.ending.text,
        policy.Delivery { is_report_only: it.is_report_only, is_meta_tag: it.is_meta_tag },
      )
    )
    .join("\n")
}

fn line_for(refused: Refused) -> Text {
  match refused {
    :load(directive, address) => report(
      some_directives[directive % some_directives.size],
      some_addresses[address % some_addresses.size],
    )
    :inline_script(hash) =>
      inline_message("Executing inline script", hash: some_hashes[hash % some_hashes.size])
    :inline_style(hash) =>
      inline_message("Applying inline style", hash: some_hashes[hash % some_hashes.size])
  }
}

const related_addresses: List<Text> = [
  "https://a.t.m.example", "https://b.t.m.example", "https://c.t.m.example", "https://t.m.example",
  "https://b.t.m.example:81", "https://c.t.m.example:81", "https://m.example",
  "https://d.m.example", "http://a.t.m.example", "http://e.t.m.example", "http://f.t.m.example",
  "https://a.t.m.example.", "https://a.co.uk", "https://b.co.uk", "https://c.co.uk",
  "wss://a.t.m.example",
]

// Violations of one kind, from hosts that are alike enough for a wildcard.
data Fleet { directive: u8, members: [Bool; 16] }

fn lines_for(refused: [Refused], fleet: Fleet) -> List<Text> {
  var lines = refused.map(line_for)
  for at, blocked in related_addresses {
    if fleet.members[at] {
      lines.push(report(some_directives[fleet.directive % some_directives.size], blocked))
    }
  }

  lines
}

fn as_copied(mended: Mended) -> Policy {
  expect mended.marked().map(part => part.text).join("") == mended.text_to_copy()
  [copied] = paste.read_paste(mended.text_to_copy()).policies else panic("it's one policy")
  copied
}

fn ticked_rows(pasted: Str, lines: [Text]) -> List<Violation> {
  policies = paste.read_paste(pasted).policies
  rows = pile.read_pile(lines.join("\n"), shop).rows.map(row => row.violation)
  rows.filter(row => triage.judge(row, policies, shop).can_tick())
}

test "the mended policies allow every ticked row, and need no more mending" (
  written: FewWritten,
  refused: FewRefused,
  fleet: Fleet,
) {
  (pasted, lines) = (paste_of(written), lines_for(refused, fleet))
  copied = mended_by(pasted, lines, uses_wildcards: each(false, true)).map(as_copied)
  for row in ticked_rows(pasted, lines) {
    expect triage.judge(row, copied, shop) == Judgment {}
    if row.kind == :object and row.target is some(target) and not target.path.ends_with(".png") {
      expect triage.judge(Violation { kind: :frame, target }, copied, shop) == Judgment {}
    }
  }
}

fn probes() -> List<Request> {
  targets = some_addresses.filter_map(it => violation.web_address(it, shop))
    + ["data:", "blob:", "stranger.test", "c.example/js/b.js", "c.example/b", "d.example/a"].map(
      it => address.read_resource(it, shop)
    )
    + ["z.t.m.example", "z.m.example", "z.m.example:81", "zm.example", "z.co.uk", "z.example."].map(
      it => address.read_resource(it, shop)
    )
  probed = [Kind.script, :style, :image, :frame, :worker, :media, :connection, :font, :object]
  plain = probed.flat_map(kind => targets.map(target => Request { kind, site: shop, target }))
  by_hash = Request { ..helpers.request(:script, "stranger.test"), hashes: ["sha256-abd"] }
  plain + helpers.sample_requests() + [by_hash]
}

fn opened_by(note: Note) -> List<Kind> {
  match note {
    :wide(_, effect) => effect.opened
    :files(_, opened) | :hashes(_, opened) => opened
    :frames => [:frame]
    :objects => [:object]
    :speculation_rules | :wildcard(_, _) => []
  }
}

fn passes(policy: Policy, request: Request) -> Bool {
  verdict.ruling(policy, request).allows
    and (verdict.as_frame(request).map(frame => verdict.ruling(policy, frame).allows) else true)
}

test "a mended policy allows all that it did, and nothing new but what's marked and named" (
  written: Written,
  refused: FewRefused,
  fleet: Fleet,
) {
  set_time_limit(120s)
  (pasted, lines) = (paste_of([written]), lines_for(refused, fleet))
  before = paste.read_paste(pasted).policies.first() else return
  mended = mended_by(pasted, lines, uses_wildcards: each(false, true))[0]
  after = as_copied(mended)
  marked = mended.marked()
    .filter(it => it.mark == :added)
    .map(it => if written.is_meta_tag { it.text.replace("&amp;", "&") } else { it.text })
    .flat_map(text => text.words().list().map(policy.read_entry))
  named = ticked_rows(pasted, lines).map(row => row.kind)
    + notes.on_mend(mended, shop).flat_map(opened_by)
  expect marked.all(
    entry => entry.source is :own_origin | :scheme("data" | "blob") | :location(_) | :hash(_)
  )

  for request in probes() {
    (was, now) = (passes(before, request), passes(after, request))
    if was == now { continue }
    expect now and named.has(request.kind)
    expect marked.any(
      entry => verdict.admits(entry, request)
        or (entry.source is :hash(hash) and request.hashes == [hash])
    )
  }

  for kind in Kind.all.filter(it => not it.has_address) {
    for hash in ["sha256-abc", "sha256-abd", "sha256-xyz"].map(it => source.Source.hash(it)) {
      (was, now) = (triage.allows_code(before, kind, hash), triage.allows_code(after, kind, hash))
      if was != now {
        expect now and named.has(kind) and marked.any(entry => entry.source == hash)
      }
    }

    (was, now) = (overview.reach(before, kind, shop, true), overview.reach(after, kind, shop, true))
    expect now == was or (now == :marked and was is :trusted | :blocked and named.has(kind))
  }
}

test "the order of the violations changes nothing, and nor do repeats" (
  written: FewWritten,
  refused: FewRefused,
  fleet: Fleet,
  seed: u8,
) {
  (pasted, lines) = (paste_of(written), lines_for(refused, fleet))
  var shuffled = lines + lines[..lines.size / 2], rng = random.new(seed)
  rng.shuffle(edit shuffled)
  uses_wildcards = each(false, true)
  expect mended_by(pasted, shuffled, uses_wildcards: uses_wildcards)
    == mended_by(pasted, lines, uses_wildcards: uses_wildcards)
}

test "wildcards let in no script or worker, and nothing from another domain" (
  written: Written,
  refused: FewRefused,
  fleet: Fleet,
) {
  set_time_limit(120s)
  (pasted, lines) = (paste_of([written]), lines_for(refused, fleet))
  exact = mended_by(pasted, lines).first() else return
  expect exact.changes.all(change => change.added.all(entry => not entry.text.contains("//*")))

  (before, after) = (as_copied(exact), as_copied(mended_by(pasted, lines, uses_wildcards: true)[0]))
  for request in probes() {
    (was, now) = (verdict.ruling(before, request).allows, verdict.ruling(after, request).allows)
    if was == now { continue }
    expect now and request.kind is not :script | :worker
    expect request.target.host.ends_with(".m.example")
  }
}
