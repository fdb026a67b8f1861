// What a link holds of a paste, and whether that could have stray text in it.
import ./names { Name }
import ./paste { Paste }
import ./policy { Directive }
import ./source { Source }
import ./tidy

// A link has only the policies from the paste, since the headers round them may hold cookies.
pub fn policy_text(pasted: Str) -> Text { written_out(paste.read_paste(pasted)) }

// A paste that gives these policies and warnings again, and has nothing else.
pub fn written_out(found: Paste) -> Text {
  var lines = found.policies.map(policy => tidy.delivered(policy.text(), policy.delivery))
  if found.has_variable { lines.push("Content-Security-Policy: $variable") }
  if found.has_override { lines.push(paste.override_note) }
  if found.has_ignored_tag { lines.push(paste.ignored_tag_note) }
  lines.join("\n")
}

// Whatever isn't understood may be a secret that ran into a policy.
pub fn needs_check(text: Str) -> Bool {
  paste.read_paste(text).policies.any(policy => has_stray_text(policy.directives))
}

fn has_stray_text(directives: [Directive]) -> Bool {
  // No unknown directive or unreadable source gets by, even in a directive that's ignored.
  claim every directive in directives {
    if directive.name == :unknown
        or (directive.name.role == :sources
          and any entry in directive.entries { entry.source is :invalid(_) }) {
      result
    }
  }

  directives.any(directive => {
    directive.name == :unknown
      or directive.is_garbled
      or directive.entries.any(entry => not can_read(directive.name, entry.source))
  })
}

// Some directives take words of their own, which aren't sources, and some take none.
fn can_read(name: Name, entry: Source) -> Bool {
  match name {
    :upgrade_insecure_requests | :block_all_mixed_content => false
    :report_uri | :report_to | :trusted_types | :require_trusted_types_for | :webrtc | :navigate_to
      | :plugin_types => entry != :invalid(:wrong_quotes)
    else => entry is not :invalid(_)
  }
}
