const shop = Address { scheme: "https", host: "shop.example", path: "/" }

fn pattern(entry: Str) -> Pattern {
  pattern_of(source.read_source(entry), shop) else panic("this entry isn't about addresses")
}

fn failed_parts(entry: Str, typed: Str) -> List<Part> {
  target = address.read_resource(typed, shop)
  Part.all.filter(part => not pattern(entry).passes(part, target))
}

test "a wildcard matches subdomains at any depth, and nothing else" {
  expect failed_parts("*.cdn.example", "a.cdn.example") == []
  expect failed_parts("*.cdn.example", "a.b.cdn.example") == []
  expect failed_parts("*.cdn.example", "cdn.example") == [:host]
  expect failed_parts("*.cdn.example", "badcdn.example") == [:host]
  expect failed_parts("*.cdn.example", "a.cdn.example.evil.example") == [:host]
}

test "a scheme also allows its secure twin, and a missing one is the site's" {
  expect failed_parts("http://cdn.example:80", "https://cdn.example") == []
  expect failed_parts("https:", "http://cdn.example") == [:scheme]
  expect failed_parts("cdn.example", "http://cdn.example") == [:scheme]
  expect failed_parts("*", "data:,") == [:scheme]
}

test "a missing port allows only the usual one" {
  expect failed_parts("cdn.example", "cdn.example:8443") == [:port]
  expect failed_parts("cdn.example:8443", "cdn.example") == [:port]
  expect failed_parts("cdn.example:*", "cdn.example:8443") == []
}

test "a path is a folder only if it ends in a slash" {
  expect failed_parts("cdn.example/js/", "cdn.example/js/v2/app.js") == []
  expect failed_parts("cdn.example/js", "cdn.example/js/app.js") == [:path]
  expect failed_parts("cdn.example/js/", "cdn.example/js") == [:path]
  expect failed_parts("cdn.example/js/", "cdn.example/JS/app.js") == [:path]
}

test "each part is judged by itself" {
  expect failed_parts("cdn.example/js/", "http://other.example:81/css/") == Part.all
}

test "a wider entry covers a narrower one, and not the reverse" {
  for (wide, narrow) in [
    ("*", "https:"),
    ("https:", "cdn.example:*"),
    ("'self'", "shop.example"),
    ("*.cdn.example", "a.cdn.example"),
    ("*.cdn.example", "*.a.cdn.example"),
    ("cdn.example/js/", "cdn.example/js/app.js"),
    ("http://cdn.example", "cdn.example"),
    ("http://cdn.example:443", "cdn.example"),
  ] {
    expect pattern(wide).covers(pattern(narrow))
    expect not pattern(narrow).covers(pattern(wide))
  }

  expect not pattern("*.cdn.example").covers(pattern("cdn.example"))
  expect not pattern("cdn.example").covers(pattern("*.cdn.example"))
}

test "an entry covers another exactly when it matches all of that one's addresses" {
  set_time_limit(120s)
  site = address.read_site(each("https://a.test", "http://a.test", "http://a.test:81"))
  entries = ["*", "'self'", "http:", "https:", "ws:", "wss:"].map(entry => Text(entry))
    + joined([
      ["", "http://", "https://", "ws://"],
      ["*", "*.a.test", "a.test"],
      ["", ":80", ":443", ":81", ":*"],
    ])
    + joined([["*.test", "*.b.a.test", "b.a.test", "ba.test"], ["", "/", "/b", "/b/", "/b/c"]])
  targets = joined([
    ["http://", "https://", "ws://", "wss://"],
    ["a.test", "b.a.test", "c.b.a.test", "d.b.a.test", "ba.test", "other.example"],
    [":80", ":443", ":81", ":82"],
    ["/", "/b", "/b/", "/b/c"],
  ]).map(typed => address.read_resource(typed, site))

  patterns =
    entries.map(entry => pattern_of(source.read_source(entry), site) else panic("it has none"))
  matched = patterns.map(each_pattern => targets.map(target => each_pattern.matches(target)))
  var wrong = List<Text>()
  for a, wide in patterns {
    for b, narrow in patterns {
      is_wider = every at in 0..targets.size { matched[a][at] or not matched[b][at] }
      if wide.covers(narrow) != is_wider { wrong.push("{entries[a]} over {entries[b]}") }
    }
  }

  expect wrong == []
}

// Every text that takes one choice from each list.
fn joined(lists: [List<Text>]) -> List<Text> {
  choices = lists.first() else return [""]
  joined(lists[1..]).flat_map(rest => choices.map(choice => choice + rest))
}
