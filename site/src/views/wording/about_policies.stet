// The sentences about a policy's directives and entries, and about the row for each kind.
import ../../rules/kinds { Kind }
import ../../rules/names { Name }
import ../../rules/overview { Treatment }
import ../../rules/policy { Standing }
import ../../rules/review { Finding, Review, Status }
import ../../rules/slips { Slip }
import ../../rules/source { Flaw }
import ../../rules/verdict

pub table kind_example(kind: Kind) -> Str {
  :script          => "<script src>"
  :inline_script   => "<script>…</script>"
  :event_handler   => `onclick="…"`
  :eval            => "new Function()"
  :style           => "<link>, @import"
  :inline_style    => "<style>…</style>"
  :style_attribute => `style="…"`
  :image           => "<img>, url()"
  :font            => "@font-face"
  :media           => "<audio>, <video>"
  :connection      => "fetch(), WebSocket"
  :frame           => "<iframe>"
  :worker          => "new Worker()"
  :manifest        => `rel="manifest"`
  :object          => "<object>, <embed>"
  :form            => "<form action>"
  :base            => "<base href>"
  :ancestor        => "who may frame you"
}

pub table standing(reason: Standing) -> Str {
  :in_force            => "It's in force."
  :repeated            => "It repeats an earlier directive, and only the first counts."
  :unknown             => "This isn't the name of a known directive. Check its spelling, and that it has no colon."
  :retired             => "Browsers no longer read this directive."
  :garbled             => "It has a character that isn't plain ASCII, such as a curly quote or a no-break space, so all of it is dropped."
  :not_for_meta_tags   => "This works in a header, but not in a `<meta>` tag."
  :not_for_report_only => "This has no effect in a report-only policy."
}

// What a directive that's in force does.
pub fn purpose(review: Review) -> Text {
  if setting(review.directive.name) is some(meaning) { return meaning }
  governed = review.by_kind.keys().map(kind => kind.plural.lower_ascii())
  if governed.is_empty() { "Governs nothing here." } else { "Governs {governed.join(", ")}." }
}

table setting(name: Name) -> Text? {
  :sandbox                   => "Treats the page as a sandboxed frame, with only these permissions."
  :upgrade_insecure_requests => "Changes http addresses to https before they're loaded."
  :block_all_mixed_content   => "Blocks http addresses on an https page. It's obsolete, since browsers now upgrade or block them."
  :report_uri                => "Sends reports of violations to these addresses."
  :report_to                 => "Sends reports of violations to this endpoint of the Reporting-Endpoints header."
  :trusted_types             => "Names the Trusted Types policies that scripts may create."
  :require_trusted_types_for => "Makes innerHTML and the like refuse plain strings."
  :fenced_frame_src          => "Limits fenced frames, in the browsers that have them."
  :webrtc                    => "Allows or blocks WebRTC, in the browsers that read it."
  else                       => none
}

pub fn lack_of_entries(kind: Kind, treatment: Treatment) -> Text {
  if treatment.governor is not none { return "No entry allows these." }
  if treatment.frame_governor is not none { return "No directive limits these as objects." }
  if kinds.fallbacks(kind).has(:default_src) {
    "No directive limits these."
  } else {
    "No directive limits these, and `default-src` never does."
  }
}

pub fn sandbox(kind: Kind) -> Text {
  permit = verdict.sandbox_permit(kind)
    else return "The `sandbox` directive blocks any object that needs a plugin, such as a PDF."
  "The `sandbox` directive blocks all of these, since it doesn't say `{permit}`."
}

pub const trusted_types_missing = "`'trusted-types-eval'` counts only if an enforced policy has `require-trusted-types-for 'script'`, and none does."

pub const trusted_eval_caveat =
  "Once `'trusted-types-eval'` counts, Chromium may run any string, and not only trusted code."

// A slip comes first, since it's what its author would most want to know.
pub fn finding(found: Finding) -> Text {
  if found.slip is some(likely) { return "`{found.text}` {slip(likely, found.text)}" }
  "`{found.text}` {status(found.status)}"
}

table status(reason: Status) -> Text {
  :in_effect                   => "is in effect."
  :duplicate                   => "is already in the list."
  :covered_by(wider)           => "is already covered by `{wider}`."
  :invalid(cause)              => "can't be read. {flaw(cause)}"
  :none_among_others           => "counts only when it's the sole entry."
  :meaningless_here            => "has no effect in this directive."
  :set_aside_by_nonce_or_hash  => "is turned off by the nonce or hash beside it. Only very old browsers use it."
  :set_aside_by_strict_dynamic => "is turned off by `'strict-dynamic'`. Only old browsers use it."
  :superseded                  => "is never reached, since more specific directives govern all that it applies to."
}

pub table flaw(cause: Flaw) -> Str {
  :unknown_keyword    => "There's no such keyword."
  :needless_quotes    => "Hosts and schemes take no quotes."
  :wrong_quotes       => "A keyword takes a single quote on each side, and a host takes none."
  :bad_nonce          => "A nonce has to be base64. If this is a placeholder, paste the header as it's sent."
  :bad_hash           => "A hash is sha256, sha384 or sha512, then a dash and base64."
  :misplaced_wildcard => "A `*` can only be the whole first part of a host, as in `*.example.com`."
  :bad_port           => "A port is a number or `*`."
  :bad_host           => "A host has only letters, digits and dashes, with dots between its parts."
}

table slip(likely: Slip, entry: Str) -> Text {
  :missing_quotes    | _ => "is read as the name of a host. You probably meant `'{entry}'`, in quotes."
  :missing_semicolon | _ => "is read as the name of a host. A semicolon is probably missing before it."
  :missing_colon     | _ => "is read as the name of a host. You probably meant `{entry}:`, with a colon."
  :path_for_ancestor | _ => "matches nothing, since an embedding page is known only by its origin. Remove the path."
  :needs_script_src  | _ => "isn't read from `default-src` by Chromium. Put it in `script-src`."
  :wildcard_in_path  | _ => "has a `*` in its path, which is no wildcard there. End a folder with `/`."
  :has_query         | _ => "is read without its query or fragment, so it allows any."
}
