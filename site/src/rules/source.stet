// Reads one entry of a directive, such as 'self' or https://*.cdn.example/js/.
import ./address

pub table Keyword          | word: Str {
  unsafe_inline            | "unsafe-inline"
  unsafe_eval              | "unsafe-eval"
  wasm_unsafe_eval         | "wasm-unsafe-eval"
  trusted_types_eval       | "trusted-types-eval"
  unsafe_hashes            | "unsafe-hashes"
  strict_dynamic           | "strict-dynamic"
  report_sample            | "report-sample"
  report_sha256            | "report-sha256"
  report_sha384            | "report-sha384"
  report_sha512            | "report-sha512"
  inline_speculation_rules | "inline-speculation-rules"
}

pub type HostRule = any_host | subdomains_of(Text) | exactly(Text)
pub type PortRule = any_port | usual | number(Int)

// An entry that names a host. Its path is canonical, or empty if it has none.
pub data Location { scheme: Text? = none, host: HostRule, port: PortRule = :usual, path: Text = "" }

// Why a browser can't read an entry.
pub type Flaw =
  | unknown_keyword
  | needless_quotes
  | wrong_quotes
  | bad_nonce
  | bad_hash
  | misplaced_wildcard
  | bad_port
  | bad_host

pub type Source =
  | star
  | own_origin
  | nothing
  | scheme(Text)
  | location(Location)
  | keyword(Keyword)
  | nonce(Text)
  | hash(Text)
  | invalid(Flaw)

const host_bytes = ascii_set_where(c => c is 'a'..='z' | 'A'..='Z' | '0'..='9' | '-')
const base64_bytes = ascii_set_where(c => host_bytes.has(c) or c is '+' | '/' | '_')
const path_ends = ascii_set("?#")

pub fn read_source(text: Str) -> Source {
  // Nothing is read as a wildcard unless it has a star.
  claim (result == :star) == (text == "*")
  claim if result is :location(place) and not text.has('*') {
    place.host is :exactly(_) and place.port != :any_port
  }

  // And an entry that begins "*." never stands for one host, or for all of them.
  claim if text.starts_with("*.") {
    result is :invalid(_) or (result is :location(place) and place.host is :subdomains_of(_))
  }

  if text == "*" { return :star }
  if text.strip_prefix("'")?.strip_suffix("'") is some(word) { return read_quoted(word) }
  if text.starts_with("'") or text.ends_with("'") or text.has('"') {
    return :invalid(:wrong_quotes)
  }

  if text.strip_suffix(":") is some(scheme) and address.is_scheme(scheme) {
    return :scheme(scheme.lower_ascii())
  }

  Source.location(read_location(text)) catch flaw { Source.invalid(flaw) }
}

fn read_quoted(word: Str) -> Source {
  lower = word.lower_ascii()
  if lower == "self" { return :own_origin }
  if lower == "none" { return :nothing }
  if Keyword.all.first_where(keyword => keyword.word == lower) is some(found) {
    return :keyword(found)
  }

  if lower.starts_with("nonce-") {
    value = word.cut('-').1 else ""
    return if is_base64(value) { :nonce(value) } else { :invalid(:bad_nonce) }
  }

  if read_hash(word) is some(hash) { return :hash(hash) }
  if word.has('.') or word.has(':') or word == "*" { return :invalid(:needless_quotes) }
  :invalid(if lower.starts_with("sha") { :bad_hash } else { :unknown_keyword })
}

// Reads a hash such as sha256-…, and gives it one spelling, since base64 has two alphabets.
fn read_hash(text: Str) -> Text? {
  if not text.lower_ascii().starts_with("sha") { return none }
  (bits, some(digest)) = text["sha".size..].trim_prefix("-").cut('-') else return none
  if bits is not "256" | "384" | "512" or not is_base64(digest) { return none }

  // Unlike a nonce, a hash is decoded. It may have too little padding, but not too much.
  digits = digest.cut('=').0
  if digits.size % 4 == 1 or digest.size > digits.size.ceil_div(4) * 4 { return none }
  "sha{bits}-{digits.replace("-", "+").replace("_", "/")}"
}

// In a tag's integrity attribute, a hash's name is in lowercase, and its padding and options don't
// matter.
pub fn read_integrity(attribute: Str) -> List<Text> {
  words = attribute.words().list().filter(word => word.starts_with("sha"))
  words.filter_map(word => read_hash(word.cut('?').0.trim_suffix("=").trim_suffix("=")))
}

fn is_base64(text: Str) -> Bool {
  digits = text.trim_suffix("=").trim_suffix("=")
  not digits.is_empty() and digits.bytes.all(c => base64_bytes.has(c))
}

fn read_location(text: Str) -> Location {
  var scheme: Text? = none
  var rest = text
  if text.cut_text("://") is (before, some(after)) and address.is_scheme(before) {
    scheme = before.lower_ascii()
    rest = after
  }

  (authority, path) = rest.cut('/')
  (host, port) = authority.cut(':')
  Location {
    scheme,
    host: read_host(host.lower_ascii()),
    port: if port is some(digits) { read_port(digits) } else { :usual },
    path: path.map(written => address.canonical_path("/{written.cut_in(path_ends).0}")) else "",
  }
}

fn read_host(text: Str) -> HostRule {
  claim if succeeds {
    match result {
      :any_host => text == "*"
      :subdomains_of(domain) => text == "*.{domain}"
      :exactly(name) => text == name and not name.has('*')
    }
  }

  if text == "*" { return :any_host }
  name = text.trim_prefix("*.")
  if name.has('*') { fail Flaw.misplaced_wildcard }
  if not is_host_name(name) { fail Flaw.bad_host }
  if text.starts_with("*.") { :subdomains_of(name) } else { :exactly(name) }
}

fn is_host_name(text: Str) -> Bool {
  labels = text.trim_suffix(".").split('.').list()
  labels.all(label => not label.is_empty() and label.bytes.all(c => host_bytes.has(c)))
}

fn read_port(text: Str) -> PortRule {
  if text == "*" { return :any_port }
  :number(text.parse_digits(10) else fail Flaw.bad_port)
}

pub proof fn wildcard_is_read_with_its_domain(text: Text) {
  require text.starts_with("*.") and not text.has(':') and not text.has('/')

  claim if read_source(text) is :location(place) {
    place.host is :subdomains_of(domain)
      and "*.{domain}" == text.lower_ascii()
      and place == Location { host: place.host }
  }
}
