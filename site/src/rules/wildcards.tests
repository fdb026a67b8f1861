import ./helpers { shop }

test "a domain is two labels, or three under a country's short one" {
  for (host, domain) in [
    ("a.tile.maps.example", "maps.example"),
    ("maps.example", "maps.example"),
    ("a.b.com", "b.com"),
    ("a.pics.co.uk", "pics.co.uk"),
    ("pics.com.au", "pics.com.au"),
    ("a.pics.de", "pics.de"),
    ("a.x123.de", "x123.de"),
    ("a.bbc.de", "a.bbc.de"),
    ("a.b.c1", "b.c1"),
    ("a.1.2.3.example", "3.example"),
    ("a.maps.example.", "maps.example."),
    ("a.pics.co.uk.", "pics.co.uk."),
  ] {
    expect domain_of(host) == domain
  }

  for host in ["10.0.0.1", "10.0.0.12", "[::1]", "localhost", "com.", "co.uk", "co.uk.", ""] {
    expect domain_of(host) is none
  }
}

fn short(entries: Str) -> Text {
  Set.of(shortened(entries.words().list().map(policy.read_entry), shop).map(it => it.text))
    .keys()
    .join(" ")
}

test "three hosts give the longest ending in whole labels, and two don't" {
  expect short("ws://a1.t.m.test ws://b1.t.m.test ws://x.c1.t.m.test") == "ws://*.t.m.test"
  expect short("ws://a.t.m.test ws://b.t.m.test ws://c.at.m.test") == "ws://*.m.test"
  entries = each(
    "",
    "'self' ws://a.m.test ws://b.m.test wss://c.m.test",
    "ws://a.m.test ws://b.m.test ws://b.m.test:81",
    "ws://a.m.test ws://b.m.test ws://c.m.test.",
    "ws://a.one.com. ws://a.two.com. ws://a.six.com.",
  )
  expect short(entries) == entries
}

test "a host that's the ending itself keeps its entry" {
  expect short("ws://a.m.test ws://b.m.test ws://m.test") == "ws://*.m.test ws://m.test"
  expect short("ws://a.t.m.test ws://b.t.m.test ws://t.m.test") == "ws://*.t.m.test ws://t.m.test"
}

test "a wildcard has the port of the entries that it replaces" {
  expect short("ws://a.m.test:81 ws://b.m.test:81 ws://c.m.test:81") == "ws://*.m.test:81"
  expect short("ws://a.m.test ws://b.m.test ws://c.m.test:81") == "ws://*.m.test ws://c.m.test:81"
  expect short("ws://a.m.test ws://b.m.test ws://a.m.test:81 ws://c.m.test:81")
    == "ws://*.m.test ws://*.m.test:81"
  apart = "ws://a.m.test ws://b.m.test:81 ws://c.m.test:82"
  expect short(apart) == apart
}

// The rest compares it with a slow model, which works on lists of labels.

const subdomains: List<Text> = ["", "a.", "b.", "t.", "a.t.", "b.t.", "c.t.", "a.at.", "ws."]
const endings: List<Text> = ["m.example", "m.example.", "co.uk", "t.co.uk", "pics.de", "com."]

data Origin { scheme: Text, labels: List<Text>, port: Text }

fn Origin.text(self) -> Text { "{@scheme}://{@labels.join(".")}{@port}" }

fn last_labels(labels: [Text], count: Int) -> List<Text>? {
  if count > labels.size { none } else { labels[labels.size - count..] }
}

fn slow_domain(labels: [Text]) -> List<Text>? {
  named = labels.filter(label => label != "")
  [second, last] = try last_labels(named, 2) else return none
  count = if last.size == 2 and second.size <= 3 { 3 } else { 2 }
  last_labels(labels, count + labels.size - named.size)
}

fn slowly_shortened(origin: Origin, all: [Origin]) -> Text {
  domain = slow_domain(origin.labels) else return origin.text()
  group = all.filter(it => it.scheme == origin.scheme and slow_domain(it.labels) == domain)
  if Set.of(group.map(it => it.labels)).size < 3 { return origin.text() }

  var ending = copy origin.labels
  while not group.all(it => last_labels(it.labels, ending.size) == ending) { _ = ending.remove(0) }

  matched = group.filter(it => it.port == origin.port and it.labels != ending)
  if matched.size < 2 or not matched.has(origin) { return origin.text() }
  Origin { ..origin, labels: [Text("*")] + ending }.text()
}

test "each entry is shortened as the model says" (picks: List<(u8, u8, u8)>, first_ending: u8) {
  origins = Set.of(picks.map(((subdomain, ending, rarity)) => {
    host = subdomains[subdomain % subdomains.size]
      + endings[(Int(first_ending) + ending % 2) % endings.size]
    Origin {
      scheme: if rarity % 5 == 4 { "wss" } else { "https" },
      labels: host.split('.').list().map(label => Text(label)),
      port: if rarity % 4 == 3 { ":81" } else { "" },
    }
  })).keys()

  expect shortened(origins.map(it => policy.read_entry(it.text())), shop).map(it => it.text)
    == origins.map(it => slowly_shortened(it, origins))
}
