import ./helpers { request }
import ./overview

fn suggested(text: Str, kind: Kind, typed: Str) -> Text? {
  suggest(policy.read_policy(text).directives[0], request(kind, typed))?.directive.text()
}

test "a script is allowed by its file, and anything else by its origin" {
  expect suggested("script-src-elem 'self'", :script, "a.example/b;c.js")
    == "script-src-elem 'self' https://a.example/b%3Bc.js"
  expect suggested("img-src 'none'", :image, "a.example:81/b.png") == "img-src https://a.example:81"
  expect suggested("img-src data:", :image, "/b.png") == "img-src data: 'self'"
}

test "a fallback is copied and not widened" {
  text = "default-src 'self' 'unsafe-inline'"
  expect suggested(text, :image, "data:,") == "img-src 'self' data:"
  expect suggested(text, :style, "a.example")
    == "style-src 'self' 'unsafe-inline' https://a.example"
}

test "nothing is suggested that wouldn't work, or that would let any code run" {
  expect suggested("img-src 'self'", :image, "https://a_b.example") is none
  expect suggested("script-src 'strict-dynamic'", :script, "a.example") is none
  expect suggested("script-src 'self'", :script, "data:,") is none
}

test "a remedy allows its request, and blocks nothing that was allowed" (
  picks: List<(u8, List<u8>)>,
  choice: u8,
) {
  before = helpers.policy_from(picks)
  requests = helpers.sample_requests()
  wanted = requests[choice % requests.size]
  if verdict.ruling(before, wanted).allows { return }
  index = kinds.governor(before, wanted.kind) else panic("nothing blocked it")
  directive = suggest(before.directives[index], wanted)?.directive else return

  others = before.directives.filter(it => it.name != directive.name)
  after = policy.read_policy((others + [directive]).map(it => it.text()).join(";"))
  expect verdict.is_allowed([after], wanted)
  for other in requests {
    if verdict.is_allowed([before], other) { expect verdict.is_allowed([after], other) }
  }
}

test "allowing a stylesheet doesn't turn inline styles on" {
  expect suggested("default-src 'self' 'strict-dynamic' 'unsafe-inline'", :style, "a.example")
    == "style-src 'self' https://a.example"
}

test "a remedy changes nothing for inline code, and lets no stranger in" (
  picks: List<(u8, List<u8>)>,
  has_trusted_types: Bool,
) {
  before = helpers.policy_from(picks)
  for blocked_kind in [Kind.script, :style, :image, :frame, :worker] {
    wanted = request(blocked_kind, "c.example/a")
    if verdict.ruling(before, wanted) != :not_listed { continue }
    index = kinds.governor(before, blocked_kind) else panic("nothing blocked it")
    found = suggest(before.directives[index], wanted) else panic("any plain host can be listed")
    after = policy.read_policy("{found.directive.text()}; {before.text()}")
    for kind in Kind.all {
      if kind.has_address {
        stranger = request(kind, "stranger.test")
        expect verdict.ruling(after, stranger) == verdict.ruling(before, stranger)
      } else {
        expect overview.reach(after, kind, helpers.shop, has_trusted_types)
          == overview.reach(before, kind, helpers.shop, has_trusted_types)
      }
    }
  }
}

// Each address is beside another in its folder, one elsewhere on its host, and one on another host.
const neighbors: List<(Text, Text, Text, Text)> = [
  ("c.example/js/a.js", "c.example/js/b.js", "c.example/b.js", "d.example/js/a.js"),
  ("c.example/js/", "c.example/js/b.js", "c.example/b.js", "d.example/js/"),
  ("c.example/js%2F", "c.example/js/b.js", "c.example/b.js", "d.example/js/"),
  ("c.example:81", "c.example:81/b.js", "c.example:81/js/b.js", "d.example:81"),
  ("/js/a.js", "/js/b.js", "/b.js", "d.example/js/a.js"),
  (
    "blob:https://shop.example/a",
    "blob:https://shop.example/b",
    "blob:null/b",
    "blob:https://d.example/a",
  ),
]

test "a remedy for code says how far it goes, and names just the other kinds that it opens" (
  picks: List<(u8, List<u8>)>,
  is_worker: Bool,
  is_redirected: Bool,
) {
  before = helpers.policy_from(picks)
  kind = if is_worker { Kind.worker } else { :script }
  for (typed, in_folder, on_host, elsewhere) in neighbors {
    wanted = Request { ..request(kind, typed), is_redirected }
    if verdict.ruling(before, wanted) != :not_listed { continue }
    index = kinds.governor(before, kind) else panic("nothing blocked it")
    found = suggest(before.directives[index], wanted) else panic("each of these can be listed")
    effect = effect_of(found, before, wanted) else panic("this is code")

    [added] = found.added else panic("it adds one entry")
    let_in =
      [in_folder, on_host, elsewhere].count(other => verdict.admits(added, request(kind, other)))
    expect let_in == match effect.breadth {
      :file => 0
      :folder(_) => 1
      :host(_) | :site => 2
      :scheme(_) => 3
    }

    after = policy.read_policy("{found.directive.text()}; {before.text()}")
    for other_kind in Kind.all.filter(it => it.has_address and it != kind) {
      is_opened = [typed, in_folder, on_host, elsewhere].any(address => {
        other = Request { ..request(other_kind, address), is_redirected }
        verdict.is_allowed([after], other) and not verdict.is_allowed([before], other)
      })

      expect effect.opened.has(other_kind) == is_opened
    }
  }
}

test "an object's suggestion allows it both as an object and as a frame" (
  picks: List<(u8, List<u8>)>,
  is_upgraded: Bool,
) {
  ending = each("", "; object-src 'none'", "; object-src *", "; frame-src 'self'; object-src data:")
  upgrading = if is_upgraded { "; upgrade-insecure-requests" } else { "" }
  written = helpers.policy_from(picks).text() + ending + upgrading
  site = Address { ..helpers.shop, scheme: "http" }
  for typed in ["/a.pdf", "c.example/a.svg", "http://c.example:81/a", "data:,", "blob:null/a"] {
    wanted = Request { kind: :object, site, target: address.read_resource(typed, site) }
    before = trial.hold_trial([policy.read_policy(written)], wanted)
    remedies = for_policy(before.hearings[0], before.transport)
    if typed == "data:," and before.own_hearing(0).blocks() {
      expect remedies == []
      continue
    }

    expect remedies.is_empty() == before.blockers.is_empty()
    after = [policy.read_policy((remedies.map(it => it.directive.text()) + [written]).join("; "))]
    for kind in [Kind.object, :frame] {
      expect verdict.is_allowed(after, upgrade.as_sent(after, Request { ..wanted, kind }))
    }
  }
}
