import ./helpers { Scheme, Segment }

fn resource(typed: Str) -> Text {
  read_resource(typed, read_site("https://shop.example/a/b.html")).text()
}

test "a site may be typed without its scheme" {
  expect read_site(" Shop.Example ") == Address { scheme: "https", host: "shop.example", path: "/" }
  expect read_site("shop.example:8443/cart").text() == "https://shop.example:8443/cart"
  expect read_site("localhost:3000").text() == "http://localhost:3000/"
  expect read_site("127.0.0.1:3000").text() == "http://127.0.0.1:3000/"
  expect read_site("127.example").text() == "https://127.example/"
}

test "a site has to be a web page" {
  expect read_site("  ") fails :blank
  expect read_site("data:text/html,hi") fails :not_a_site
  expect read_site("https://") fails :malformed
  expect read_site("my shop") fails :malformed
  expect read_site("https://shop.example:99999") fails :malformed
  expect read_site("münchen.example") fails :non_ascii_host
  expect read_site("*.shop.example") fails :wildcard_host
}

test "the usual port is the same as no port" {
  expect resource("HTTPS://CDN.example:443/A.js") == "https://cdn.example/A.js"
  expect resource("http://cdn.example:443") == "http://cdn.example:443/"
}

test "a resource may be relative to the site" {
  expect resource("/app.js") == "https://shop.example/app.js"
  expect resource("logo.png") == "https://shop.example/a/logo.png"
  expect resource("img/logo.png") == "https://shop.example/a/img/logo.png"
  expect resource("../app.js") == "https://shop.example/app.js"
  expect resource("?page=2") == "https://shop.example/a/b.html"
  expect resource("#top") == "https://shop.example/a/b.html"
  expect resource("//cdn.example/app.js") == "https://cdn.example/app.js"
  expect resource("cdn.example/app.js") == "https://cdn.example/app.js"
}

test "a user name, a query or dots can't disguise where an address leads" {
  expect resource("https://cdn.example@evil.example/") == "https://evil.example/"
  expect resource("https://evil.example?.cdn.example/#/x") == "https://evil.example/"
  expect resource("https://cdn.example/js/%2e%2e/secret.js") == "https://cdn.example/secret.js"
  expect resource(`https://evil.example\@cdn.example/`) fails :malformed
}

test "a path has one spelling" {
  expect resource("/%61pp.js") == "https://shop.example/app.js"
  expect resource("/a b/é") == resource("/a%20b/%c3%a9")
  expect resource("/a%2fb") == "https://shop.example/a/b"
}

test "data: and blob: addresses have only a scheme" {
  expect resource("data:image/svg+xml,<svg a='b c'/>") == "data:"
  expect resource("blob:https://shop.example/1234") == "blob:"
}

// What can stand round a host and its path without changing them.
table Disguise | before: Str        | after: Str {
  bare         | ""                 | ""
  user         | "good.example@"    | ""
  password     | "good.example:81@" | ""
  query        | ""                 | "?@good.example:81/../*"
  fragment     | ""                 | "#.good.example/é"
}

test "an address gives back the parts that it was written from" (
  scheme: Scheme,
  labels: List<u8>,
  number: u16,
  segments: List<Segment>,
  disguise: Disguise,
  capitals: u16,
) {
  quote = each("", "'", "\"")
  host = helpers.host_from(labels)
  path = segments.map(segment => "/x/../{segment.written}").join("")
  ports: List<Int?> = [none, 80, 443, Int(number)]
  for port in ports {
    written_port = port.map(digits => ":{digits}") else ""
    origin =
      helpers.in_mixed_case("{scheme.name}://{disguise.before}{host}{written_port}", capitals)
    typed = " {quote}{origin}{path}{disguise.after}{quote} "
    expected = Address {
      scheme: scheme.name,
      host,
      port: if port == scheme.usual_port { none } else { port },
      path: "/{segments.map(segment => segment.canonical).join("/")}",
    }

    expect read_resource(typed, helpers.shop) == expected
    expect read_resource(expected.text(), helpers.shop) == expected
    if scheme is :http | :https {
      expect read_site(typed) == expected
      expect read_resource("/b", expected) == Address { ..expected, path: "/b" }
    } else {
      expect read_site(typed) fails :not_a_site
    }
  }
}

test "report.pdf is a file on the site, and not a host" {
  expect resource("report.pdf") == "https://shop.example/a/report.pdf"
}

test "the usual files of each kind are on the site, but a real domain is a host" {
  for ending in "cjs bmp otf eot m4a m3u8 mpd ogg wav vtt swf htm xhtml aspx jsp xml txt csv".words() {
    expect resource("b.{ending}") == resource("./b.{ending}")
  }

  for ending in "com io app dev zip mov map".words() {
    expect resource("b.{ending}") == "https://b.{ending}/"
  }
}

test "an address may be copied with its quotes" {
  expect resource(each("'https://cdn.example/a.js'", `"https://cdn.example/a.js"`))
    == "https://cdn.example/a.js"
  expect read_site("'https://shop.example'") == helpers.shop
  expect resource("https://cdn.example/it's.js") == "https://cdn.example/it%27s.js"
}

test "a host with a quote in it is no web address" {
  typed = each(
    "'https://cdn.example/a.js",
    "https://cdn.example'",
    `'https://cdn.example/a.js"`,
    "''https://cdn.example/a.js''",
  )
  expect resource(typed) fails :malformed
  expect read_site(typed) fails :malformed
}
