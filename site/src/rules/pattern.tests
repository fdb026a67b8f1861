const shop = Address { scheme: "https", host: "shop.example", path: "/" }

fn pattern(entry: Str) -> Pattern {
  pattern_of(source.read_source(entry), shop) else panic("this entry isn't about addresses")
}

fn failed_parts(entry: Str, typed: Str) -> List<Part> {
  target = address.read_resource(typed, shop)
  Part.all.filter(part => not pattern(entry).passes(part, target))
}

test "a wildcard matches subdomains at any depth, and nothing else" {
  expect failed_parts("*.cdn.example", "a.cdn.example") == []
  expect failed_parts("*.cdn.example", "a.b.cdn.example") == []
  expect failed_parts("*.cdn.example", "cdn.example") == [:host]
  expect failed_parts("*.cdn.example", "badcdn.example") == [:host]
  expect failed_parts("*.cdn.example", "a.cdn.example.evil.example") == [:host]
}

test "a scheme also allows its secure twin, and a missing one is the site's" {
  expect failed_parts("http://cdn.example:80", "https://cdn.example") == []
  expect failed_parts("https:", "http://cdn.example") == [:scheme]
  expect failed_parts("cdn.example", "http://cdn.example") == [:scheme]
  expect failed_parts("*", "data:,") == [:scheme]
}

test "a missing port allows only the usual one" {
  expect failed_parts("cdn.example", "cdn.example:8443") == [:port]
  expect failed_parts("cdn.example:8443", "cdn.example") == [:port]
  expect failed_parts("cdn.example:*", "cdn.example:8443") == []
}

test "a path is a folder only if it ends in a slash" {
  expect failed_parts("cdn.example/js/", "cdn.example/js/v2/app.js") == []
  expect failed_parts("cdn.example/js", "cdn.example/js/app.js") == [:path]
  expect failed_parts("cdn.example/js/", "cdn.example/js") == [:path]
  expect failed_parts("cdn.example/js/", "cdn.example/JS/app.js") == [:path]
}

test "each part is judged by itself" {
  expect failed_parts("cdn.example/js/", "http://other.example:81/css/") == Part.all
}

test "a wider entry covers a narrower one, and not the reverse" {
  for (wide, narrow) in [
    ("*", "https:"),
    ("https:", "cdn.example:*"),
    ("'self'", "shop.example"),
    ("*.cdn.example", "a.cdn.example"),
    ("*.cdn.example", "*.a.cdn.example"),
    ("cdn.example/js/", "cdn.example/js/app.js"),
    ("http://cdn.example", "cdn.example"),
  ] {
    expect pattern(wide).covers(pattern(narrow))
    expect not pattern(narrow).covers(pattern(wide))
  }

  expect not pattern("*.cdn.example").covers(pattern("cdn.example"))
  expect not pattern("cdn.example").covers(pattern("*.cdn.example"))
}
