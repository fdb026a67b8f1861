// What a link holds of a paste and of the addresses, and whether it could have stray text in it.
import ./address { Address }
import ./names { Name }
import ./paste
import ./policy { Directive }
import ./source { Source }
import ./writing

const query_starts = ascii_set("?#")

// These may have an @ that follows no password.
const schemes_without_hosts: List<Text> = ["about", "blob", "data", "javascript", "mailto"]

// A path can still be read against this, while the site's address can't.
const stand_in = Address { scheme: "https", host: "site.invalid", path: "/" }

// A link has only the policies from the paste, since the headers round them may hold cookies.
pub fn policy_text(pasted: Str) -> Text { writing.written_out(paste.read_paste(pasted)) }

pub fn site_text(typed: Str) -> Text {
  without_secrets(typed, text => address.read_site(text) catch _ { return none })
}

// `policies` is the link's text of them.
pub fn resource_text(typed: Str, site_typed: Str, policies: Str) -> Text {
  site = address.read_site(site_typed) catch _ { stand_in }
  found = address.read_resource(typed, site) catch _ { return "" }

  // In ann:pw@cdn.example, the name reads as a scheme. Any that no policy lists gets one verdict.
  is_user = found.path.is_empty()
    and typed.has('@')
    and not schemes_without_hosts.has(found.scheme)
    and not policies.lower_ascii().contains("{found.scheme}:")
  if is_user { return "user:" }

  text =
    without_secrets(typed, written => address.read_resource(written, site) catch _ { return none })
  if site == stand_in and text.starts_with(stand_in.origin()) { "" } else { text }
}

// Leaves out the user, the query and the fragment, or else all of an address that can't be read.
// The rest stays as it was typed, if that still reads the same.
fn without_secrets(typed: Str, read: fn(Str) -> Address?) -> Text {
  found = read(typed) else return ""
  short = without_user(address.unquoted(typed).cut_in(query_starts).0)
  before_path = if found.path.is_empty() { short[..] } else { short.cut('/').0 }
  if not before_path.has('@') and read(short) == found { short } else { spelled_out(found) }
}

fn without_user(text: Str) -> Text {
  (before, some(rest)) = text.cut_text("//") else return text
  "{before}//{rest[rest.cut('/').0.bytes.find_last('@').map(at => at + 1) else 0..]}"
}

// A path's dots only outlast being read again if the slashes beside them are escaped.
fn spelled_out(found: Address) -> Text {
  rest = found.path.strip_prefix("/") else return found.origin()
  origin = if found.host.is_empty() { "{found.scheme}://" } else { found.origin() }
  "{origin}/{if found.path.contains("/.") { rest.replace("/", "%2F") } else { Text(rest) }}"
}

// Whatever isn't understood may be a secret that ran into a policy.
pub fn needs_check(text: Str) -> Bool {
  paste.read_paste(text).policies.any(policy => has_stray_text(policy.directives))
}

fn has_stray_text(directives: [Directive]) -> Bool {
  // No unknown directive or unreadable source gets by, even in a directive that's ignored.
  claim every directive in directives {
    if directive.name == :unknown
        or (directive.name.role == :sources
          and any entry in directive.entries { entry.source is :invalid(_) }) {
      result
    }
  }

  directives.any(directive => {
    directive.name == :unknown
      or directive.is_garbled
      or directive.entries.any(entry => not can_read(directive.name, entry.source))
  })
}

// Some directives take words of their own, which aren't sources, and some take none.
fn can_read(name: Name, entry: Source) -> Bool {
  match name {
    :upgrade_insecure_requests | :block_all_mixed_content => false
    :report_uri | :report_to | :trusted_types | :require_trusted_types_for | :webrtc | :navigate_to
      | :plugin_types => entry != :invalid(:wrong_quotes)
    else => entry is not :invalid(_)
  }
}
