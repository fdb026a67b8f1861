import ./helpers { shop }

const plain_shop = Address { scheme: "http", host: "shop.example", path: "/" }
const schemes: List<Text> = ["http", "https", "ws", "wss"]

const hosts: List<Text> = [
  "shop.example", "a.example", "a.example:8080", "a.example:443", "a.example:80",
]

const paths: List<Text> = ["/", "/js", "/js/", "/js/a.js", "/js/a/", "/js/a/b.js", "/js-a/", "//"]

// The entries that a suggestion can have, for a script or for another kind.
fn suggestible(is_script: Bool) -> List<Text> {
  origins = schemes.flat_map(
    scheme => hosts.map(host => address.read_resource("{scheme}://{host}", shop).origin())
  )
  places = if is_script {
    origins.flat_map(origin => paths.map(path => origin + path))
  } else {
    origins
  }

  places + ["'self'", "data:", "blob:", "'sha256-abc'"]
}

fn is_covered_by(narrow: Str, wide: Str, site: Address) -> Bool {
  pattern.pattern_of(source.read_source(narrow), site) is some(inner)
    and pattern.pattern_of(source.read_source(wide), site) is some(outer)
    and outer.covers(inner)
}

// This compares every pair.
fn slowly_merged(texts: [Text], site: Address) -> List<Text> {
  distinct = Set.of(texts).keys()
  distinct
    .filter(text => not distinct.any(other => other != text and is_covered_by(text, other, site)))
    .sorted()
}

test "of any two entries, one is left out exactly when the other covers it" {
  set_time_limit(120s)
  (site, texts) = (each(shop, plain_shop), suggestible(each(true, false)))
  for first in texts {
    for second in texts {
      expect merged([first, second], site).map(it => it.text)
        == slowly_merged([first, second], site)
    }
  }
}

test "and so it is of many" (picks: List<u8>, is_script: Bool, is_secure: Bool) {
  (site, all) = (if is_secure { shop } else { plain_shop }, suggestible(is_script))
  texts = picks.map(pick => all[pick % all.size])
  expect merged(texts, site).map(it => it.text) == slowly_merged(texts, site)
}

test "a wildcard leaves out the hosts and the wildcards that it covers" {
  set_time_limit(120s)
  names = [
    "*.m.example", "*.t.m.example", "m.example", "a.m.example", "a.t.m.example", "*.t.co.uk",
    "0.t.co.uk",
  ]
  texts = schemes.flat_map(
    scheme => names.flat_map(name => ["", ":81"].map(port => "{scheme}://{name}{port}"))
  ) + ["'self'", "http://*.m.example:443", "https://*.m.example:80"]
  site = each(shop, Address { ..plain_shop, host: "a.m.example" })
  for first in texts {
    for second in texts {
      expect merged([first, second], site).map(it => it.text)
        == slowly_merged([first, second], site)
    }
  }
}

test "a hash is added once, however it's spelled" {
  expect merged(["'sha256-a_c='", "'sha256-a/c'"], shop).map(it => it.text) == ["'sha256-a/c'"]
}
