// Entries that a browser accepts, but that are unlikely to mean what their author meant.
import ./names { Name }
import ./policy { Entry }
import ./source

pub type Slip =
  | missing_quotes
  | missing_semicolon
  | missing_colon
  | path_for_ancestor
  | wildcard_in_path
  | has_query
  | needs_script_src

pub fn likely_slip(entry: Entry, directive: Name) -> Slip? {
  if directive == :default_src and entry.source == :keyword(:inline_speculation_rules) {
    return :needs_script_src
  }

  :location(location) = entry.source else return none
  if source.read_source("'{entry.text}'") is not :invalid(_) { return :missing_quotes }
  if names.read_name(entry.text) != :unknown { return :missing_semicolon }
  if entry.text.lower_ascii() is "http" | "https" | "ws" | "wss" | "data" | "blob" {
    return :missing_colon
  }

  if directive == :frame_ancestors and location.path is not "" | "/" { return :path_for_ancestor }
  if location.path.has('*') { return :wildcard_in_path }
  if entry.text.has('?') or entry.text.has('#') { :has_query } else { none }
}

expect likely_slip(policy.read_entry("self"), :script_src) == :missing_quotes
expect likely_slip(policy.read_entry("nonce-abc"), :script_src) == :missing_quotes
expect likely_slip(policy.read_entry("img-src"), :script_src) == :missing_semicolon
expect likely_slip(policy.read_entry("data"), :script_src) == :missing_colon
expect likely_slip(policy.read_entry("cdn.example/js/*"), :script_src) == :wildcard_in_path
expect likely_slip(policy.read_entry("cdn.example/a.js?v=2"), :script_src) == :has_query
expect likely_slip(policy.read_entry("*.cdn.example"), :script_src) is none
expect likely_slip(policy.read_entry("localhost"), :script_src) is none
expect likely_slip(policy.read_entry("'inline-speculation-rules'"), :script_src) is none
