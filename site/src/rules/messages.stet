// Reads one of the messages that Chromium writes in its console.
import ./address { Address }
import ./kinds { Kind }
import ./source
import ./violation { Skip, Violation }

// What comes before the quoted address or the word "violates", today and in older versions.
table openings(kind: Kind) -> List<Text> {
  :script                       => ["Loading the script '", "Refused to load the script '"]
  :style                        => ["Loading the stylesheet '", "Refused to load the stylesheet '"]
  :image                        => ["Loading the image '", "Refused to load the image '"]
  :frame                        => ["Framing '", "Refused to frame '"]
  :connection                   => ["Connecting to '", "Refused to connect to '"]
  :font                         => ["Loading the font '", "Refused to load the font '"]
  :media                        => ["Loading media from  '", "Loading media from '", "Refused to load media from '"]
  :worker                       => ["Creating a worker from '", "Refused to create a worker from '"]
  :manifest                     => ["Loading a manifest from '", "Refused to load manifest from '"]
  :object                       => ["Loading plugin data from '", "Refused to load plugin data from '"]
  :form                         => ["Sending form data to '", "Refused to send form data to '"]
  :base                         => ["Setting the document's base URI to '", "Refused to set the document's base URI to '"]
  :inline_script                => [
    "Executing inline script",
    "Refused to execute inline script",
    "Running the JavaScript URL",
    "Refused to run the JavaScript URL",
  ]
  :event_handler                => ["Executing inline event handler", "Refused to execute inline event handler"]
  :inline_style                 => ["Applying inline style", "Refused to apply inline style"]
  :eval                         => [
    "Evaluating a string as JavaScript",
    "Refused to evaluate a string as JavaScript because 'unsafe-eval' is not an allowed source of script in",
  ]
  :style_attribute or :ancestor => []  // These begin as a style element and a frame do.
}

// The console shows this much of an address, with "..." in the middle of a longer one.
const longest_address = 1024

pub fn read_message(line: Str, site: Address) -> Violation {
  (before, some(after)) =
    line.cut_text("Content Security Policy directive") else fail Skip.unreadable
  if after.lower_ascii().starts_with(": \"frame-ancestors") { fail Skip.ancestor }

  head =
    before.trim_suffix("report-only ").strip_suffix(" the following ") else fail Skip.unreadable
  action = head.trim_suffix(" violates").trim_suffix(" because it")
  (kind, rest) = first_opening(action) else fail Skip.unclear_kind
  if not kind.has_address {
    if not rest.is_empty() { fail Skip.unclear_kind }
    return inline_code(kind, after)
  }

  written = rest.strip_suffix("'") else fail Skip.unclear_address

  // Only a script is allowed by its path.
  is_cut = written.size == longest_address and written.cut('?').0.contains("...")
  if kind == :script and is_cut and not written.starts_with("data:") { fail Skip.unclear_address }
  violation.at_address(kind, written, site)
}

// A data: address can quote another message, so it's the first that counts.
fn first_opening(action: Str) -> (Kind, Text)? {
  var first: (Kind, Text)? = none, earliest = action.size
  for kind in Kind.all {
    for opening in openings(kind) {
      if action.bytes.find_bytes(opening) is some(at) and at < earliest {
        (first, earliest) = ((kind, action[at + opening.size..]), at)
      }
    }
  }

  first
}

fn inline_code(kind: Kind, advice: Str) -> Violation {
  hash = hash_in(advice)
  needs_unsafe_hashes = advice.contains("hashes do not apply to event handlers")
  match kind {
    :inline_style if needs_unsafe_hashes => Violation { kind: :style_attribute, hash }

    // With this note in place of the usual advice, an attribute's message is an element's.
    :inline_style if hash is none and advice.contains("'unsafe-inline' is ignored") =>
      fail Skip.unclear_kind

    // That's a javascript: address, which its hash wouldn't allow.
    :inline_script if needs_unsafe_hashes => Violation { kind }
    :eval => Violation { kind }
    else => Violation { kind, hash }
  }
}

// The quoted directive may have other hashes, and the advice may have only 'sha256-...'.
fn hash_in(advice: Str) -> Text? {
  written = (try advice.cut_text("a hash (").1).cut(')').0
  if source.read_source(written) is :hash(_) { written } else { none }
}
