import ./helpers { Scheme, Segment }

test "keywords and schemes may be in any case, but a nonce keeps its own" {
  expect read_source("'SELF'") == :own_origin
  expect read_source("'none'") == :nothing
  expect read_source("'Strict-Dynamic'") == :keyword(:strict_dynamic)
  expect read_source("DATA:") == :scheme("data")
  expect read_source("'NONCE-aB-c='") == :nonce("aB-c=")
}

test "a hash is the same in both alphabets of base64" {
  expect read_source("'SHA256-a-b_cd='") == :hash("sha256-a+b/cd")
  expect read_source("'sha256-a+b/cd'") == :hash("sha256-a+b/cd")
}

test "a location has up to four parts" {
  expect read_source("CDN.example") == :location(Location { host: :exactly("cdn.example") })
  expect read_source("*:*") == :location(Location { host: :any_host, port: :any_port })
  expect read_source("HTTPS://*.cdn.example:8443/Js/%61/?v=1") == :location(Location {
    scheme: "https",
    host: :subdomains_of("cdn.example"),
    port: :number(8443),
    path: "/Js/a/",
  })
}

test "a keyword without its quotes is a host" {
  expect read_source("self") == :location(Location { host: :exactly("self") })
}

test "an entry that a browser can't read says what's wrong with it" {
  expect read_source("'unsafe-inlne'") == :invalid(:unknown_keyword)
  expect read_source("'https://cdn.example'") == :invalid(:needless_quotes)
  expect read_source("'self") == :invalid(:wrong_quotes)
  expect read_source(`"self"`) == :invalid(:wrong_quotes)
  expect read_source("'") == :invalid(:wrong_quotes)
  expect read_source(`'nonce-{random}'`) == :invalid(:bad_nonce)
  expect read_source("'nonce-'") == :invalid(:bad_nonce)
  expect read_source("'sha1-abcd'") == :invalid(:bad_hash)
  expect read_source("*cdn.example") == :invalid(:misplaced_wildcard)
  expect read_source("cdn.*.example") == :invalid(:misplaced_wildcard)
  expect read_source("cdn.example:http") == :invalid(:bad_port)
  expect read_source("my_cdn.example") == :invalid(:bad_host)
  expect read_source("https://") == :invalid(:bad_host)
  expect read_source("*.") == :invalid(:bad_host)
}

test "any text can be read" (text: Text) { _ = read_source(text) }

test "a location gives back the parts that it was written from" (
  scheme: Scheme?,
  labels: List<u8>,
  number: u16,
  segments: List<Segment>,
  is_folder: Bool,
  capitals: u16,
) {
  name = helpers.host_from(labels)
  hosts: List<(Text, HostRule)> = [
    (name, :exactly(name)),
    ("*.{name}", :subdomains_of(name)),
    ("*", :any_host),
  ]
  ports: List<(Text, PortRule)> = [("", :usual), (":{number}", :number(number)), (":*", :any_port)]
  start = scheme.map(known => "{known.name}://") else ""
  end = if is_folder { "/" } else { "" }
  written_path = segments.map(segment => "/{segment.written}").join("") + end
  path = segments.map(segment => "/{segment.canonical}").join("") + end
  for (written_host, host) in hosts {
    for (written_port, port) in ports {
      text = helpers.in_mixed_case("{start}{written_host}{written_port}", capitals) + written_path
      expected = Location { scheme: scheme.map(known => Text(known.name)), host, port, path }
      expect read_source(text) == if text == "*" { Source.star } else { :location(expected) }
    }
  }
}

test "every keyword is read in any case, and only in its quotes" (capitals: u16) {
  for keyword in Keyword.all {
    word = helpers.in_mixed_case(keyword.name.replace("_", "-"), capitals)
    expect read_source("'{word}'") == :keyword(keyword)
    expect read_source(word) is :location(_)
    expect read_source("'{word}") == :invalid(:wrong_quotes)
    expect read_source("'{word}s'") == :invalid(:unknown_keyword)
  }
}
