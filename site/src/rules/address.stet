// Reads the addresses that a person types into the four parts that a policy looks at.
import url
import ./quoting { quotes }

// The scheme and host are in lowercase, and the path is canonical. The port is none when it's the
// scheme's usual one. An address such as data:… has an empty host and path.
pub data Address { scheme: Text, host: Text = "", port: Int? = none, path: Text = "" }

pub type AddressError = blank | malformed | non_ascii_host | wildcard_host | not_a_site

const letters = ascii_set_where(c => c is 'a'..='z' | 'A'..='Z')
const scheme_bytes = ascii_set_where(c => c is 'a'..='z' | 'A'..='Z' | '0'..='9' | '+' | '-' | '.')
const host_ends = ascii_set("/?#")
const plain_path_bytes = ascii_set_where(c => scheme_bytes.has(c) or "/_~!$&()*=:@".has(c))

// None of these is a top-level domain, so "logo.png" can only be a file.
const file_extensions: List<Text> = [
  "aspx", "avif", "bmp", "cjs", "css", "csv", "eot", "gif", "htm", "html", "ico", "jpeg", "jpg",
  "js", "json", "jsp", "m3u8", "m4a", "mjs", "mp3", "mp4", "mpd", "ogg", "otf", "pdf", "php", "png",
  "svg", "swf", "ttf", "txt", "vtt", "wasm", "wav", "webm", "webmanifest", "webp", "woff", "woff2",
  "xhtml", "xml",
]

pub table usual_port(scheme: Str) -> Int? {
  "http" or "ws"   => 80
  "https" or "wss" => 443
  "ftp"            => 21
  else             => none
}

pub table secure_twin(scheme: Str) -> Text? {
  "http" => "https"
  "ws"   => "wss"
  else   => none
}

pub fn is_scheme(text: Str) -> Bool {
  text.size > 0 and letters.has(text[0]) and text.bytes.all(c => scheme_bytes.has(c))
}

// Gives each character one spelling, so that /%61pp.js equals /app.js. Like Chromium, and unlike
// the standard, this takes an escaped slash for a plain one.
pub fn canonical_path(path: Str) -> Text {
  path.percent_decode_lenient().percent_encode(keep: plain_path_bytes)
}

// Matching compares these parts as they're spelled, so each has to have just one spelling. A host
// with a quote in it is a slip, and no real one.
pub spec fn Address.is_normal(self) -> Bool {
  is_lowercase(@scheme)
    and is_lowercase(@host)
    and (@port is none or @port != usual_port(@scheme))
    and every byte in @host.bytes { byte is not '\'' | '"' }
}

pub spec fn is_lowercase(text: [u8]) -> Bool {
  every byte in text { byte is not 'A'..='Z' }
}

pub fn Address.port_in_use(self) -> Int? {
  if @port is none { usual_port(@scheme) } else { @port }
}

pub fn Address.origin(self) -> Text {
  if @host.is_empty() { return "{@scheme}:" }
  if @port is some(port) { "{@scheme}://{@host}:{port}" } else { "{@scheme}://{@host}" }
}

pub fn Address.text(self) -> Text { @origin() + @path }

// Whether the host is the visitor's own machine, where browsers trust plain http.
pub fn is_loopback(host: Str) -> Bool {
  host is "localhost" | "[::1]"
    or host.ends_with(".localhost")
    or (host.starts_with("127.") and is_ip(host))
}

pub fn is_ip(host: Str) -> Bool { Url.host_kind(host) is some(:v4(_) | :v6(_, _)) }

// Reads the address of the page that the policy protects.
pub fn read_site(typed: Str) -> Address {
  claim if succeeds { result.is_normal() and result.scheme is "http" | "https" }

  text = unquoted(typed)
  if text.is_empty() { fail AddressError.blank }
  site = read_absolute(if has_scheme(text) { text } else { with_likely_scheme(text) })
  if site.scheme is not "http" | "https" { fail AddressError.not_a_site }
  site
}

// Reads the address of something that `site` loads, which may be relative to it.
pub fn read_resource(typed: Str, site: Address) -> Address {
  claim if succeeds { result.is_normal() }

  text = unquoted(typed)
  if text.is_empty() { fail AddressError.blank }
  if has_scheme(text) { return read_absolute(text) }
  if text.starts_with("//") { return read_absolute("{site.scheme}:{text}") }
  if text.starts_with("/") { return read_absolute(site.origin() + text) }
  if text[0] is '?' | '#' { return read_absolute(site.text()) }
  if starts_with_host(text) { return read_absolute(with_likely_scheme(text)) }
  read_absolute("{site.origin()}{site.path.cut_last('/').0}/{text}")
}

// The console prints an address in quotes.
pub fn unquoted(typed: Str) -> Str {
  text = typed.trim()
  is_quoted = text.size > 1 and quotes.has(text[0]) and text[text.size - 1] == text[0]
  if is_quoted { text[1..text.size - 1].trim() } else { text }
}

// In "localhost:3000", what comes before the colon is a host and not a scheme.
fn has_scheme(text: Str) -> Bool {
  (before, some(after)) = text.cut(':') else return false
  is_scheme(before) and after.cut_in(host_ends).0.parse_digits(10) is none
}

// A browser would take "cdn.example/app.js" for a path, but whoever types it here means a host.
fn starts_with_host(text: Str) -> Bool {
  first = text.cut_in(host_ends).0.lower_ascii()
  if first == "localhost" or first.has(':') { return true }
  ending = first.cut_last('.').1 else return false
  not first.starts_with(".") and not file_extensions.has(ending)
}

fn with_likely_scheme(text: Str) -> Text {
  host = text.cut_in(host_ends).0.cut_last(':').0.lower_ascii()
  if is_loopback(host) { "http://{text}" } else { "https://{text}" }
}

fn read_absolute(text: Str) -> Address {
  claim if succeeds { result.is_normal() }

  (written_scheme, some(rest)) = text.cut(':') else fail AddressError.malformed
  scheme = written_scheme.lower_ascii()
  if usual_port(scheme) is none and not rest.starts_with("//") { return Address { scheme } }

  authority = rest.trim_prefix("//").cut_in(host_ends).0
  if authority.bytes.any(c => c >= 0x80) { fail AddressError.non_ascii_host }
  if authority.has('*') { fail AddressError.wildcard_host }

  repaired = url.repair(text) else fail AddressError.malformed
  parts = url.parse(repaired) else fail AddressError.malformed
  host = (parts.raw_host else "").lower_ascii()
  if host.bytes.any(c => quotes.has(c)) { fail AddressError.malformed }
  port = parts.port.map(number => Int(number))
  Address {
    scheme,
    host,
    port: if port == usual_port(scheme) { none } else { port },
    path: if parts.path.is_empty() {
      "/"
    } else {
      canonical_path(url.remove_dot_segments(parts.path))
    },
  }
}
