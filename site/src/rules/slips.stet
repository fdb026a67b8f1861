// Entries that a browser accepts, but that are unlikely to mean what their author meant.
import ./names
import ./policy { Entry }
import ./source

pub type Slip = missing_quotes | missing_semicolon | missing_colon | wildcard_in_path | has_query

pub fn likely_slip(entry: Entry) -> Slip? {
  :location(location) = entry.source else return none
  if source.read_source("'{entry.text}'") is not :invalid(_) { return :missing_quotes }
  if names.read_name(entry.text) != :unknown { return :missing_semicolon }
  if entry.text.lower_ascii() is "http" | "https" | "ws" | "wss" | "data" | "blob" {
    return :missing_colon
  }

  if location.path.has('*') { return :wildcard_in_path }
  if entry.text.has('?') or entry.text.has('#') { :has_query } else { none }
}

expect likely_slip(policy.read_entry("self")) == :missing_quotes
expect likely_slip(policy.read_entry("nonce-abc")) == :missing_quotes
expect likely_slip(policy.read_entry("img-src")) == :missing_semicolon
expect likely_slip(policy.read_entry("data")) == :missing_colon
expect likely_slip(policy.read_entry("cdn.example/js/*")) == :wildcard_in_path
expect likely_slip(policy.read_entry("cdn.example/a.js?v=2")) == :has_query
expect likely_slip(policy.read_entry("*.cdn.example")) is none
expect likely_slip(policy.read_entry("localhost")) is none
