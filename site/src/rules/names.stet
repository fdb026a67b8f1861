// The directives that this page knows. A `sources` directive lists where things may come from, a
// `setting` has words of its own, and a `retired` one is no longer read by browsers.
pub type Role = sources | setting | retired | unknown

pub table Name              | role: Role {
  default_src               | :sources
  script_src                | :sources
  script_src_elem           | :sources
  script_src_attr           | :sources
  style_src                 | :sources
  style_src_elem            | :sources
  style_src_attr            | :sources
  img_src                   | :sources
  font_src                  | :sources
  media_src                 | :sources
  connect_src               | :sources
  child_src                 | :sources
  frame_src                 | :sources
  fenced_frame_src          | :setting  // Only some browsers have fenced frames, so its sources aren't judged.
  worker_src                | :sources
  manifest_src              | :sources
  object_src                | :sources
  form_action               | :sources
  base_uri                  | :sources
  frame_ancestors           | :sources
  sandbox                   | :setting
  upgrade_insecure_requests | :setting
  block_all_mixed_content   | :setting
  report_uri                | :setting
  report_to                 | :setting
  trusted_types             | :setting
  require_trusted_types_for | :setting
  webrtc                    | :setting
  navigate_to               | :retired
  plugin_types              | :retired
  prefetch_src              | :retired
  referrer                  | :retired
  reflected_xss             | :retired
  require_sri_for           | :retired
  unknown                   | :unknown
}

const name_bytes = ascii_set_where(c => c is 'a'..='z' | 'A'..='Z' | '0'..='9' | '-' | '_')

pub fn Name.text(self) -> Text { @name.replace("_", "-") }

pub fn read_name(word: Str) -> Name {
  if word.has('_') { return :unknown }
  Name.from_name(word.lower_ascii().replace("-", "_")) else :unknown
}

// So IMG-SRC repeats img-src.
pub proof fn names_ignore_case(first: Text, second: Text) {
  require first.lower_ascii() == second.lower_ascii()
  claim read_name(first) == read_name(second)
}

pub fn leading_name(text: Str) -> Str { text[..text.bytes.skip(0, name_bytes)] }

// A misspelled directive counts too, so that it can be explained.
pub fn starts_with_directive(text: Str) -> Bool {
  word = leading_name(text.trim().trim_prefix("\"")).lower_ascii()
  read_name(word) != :unknown or word.ends_with("-src") or word.ends_with("_src")
}

pub fn has_directive(text: Str) -> Bool { text.split(';').list().any(starts_with_directive) }
