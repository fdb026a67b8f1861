// Why the policies that were found in a paste may not be those that a browser gets.

// `variable`: a header's whole value is a variable, so its policy is missing.
// `override`: a later line of Apache's may undo a policy.
// `ignored_tag`: a policy's tag is where a browser doesn't obey it.
// `nonce_placeholder`: a nonce has the marks of a template.
//
// A response below gives the policy that was in a variable, and so settles that warning. The others
// stay, since a config's or a page's policies above the first response still count. One that
// `needs_policy` is only shown beside answers.
pub table Warning   | is_settled_by_response: Bool | needs_policy: Bool {
  variable          | true                         | true
  override          | false                        | true
  ignored_tag       | false                        | false
  nonce_placeholder | false                        | true
}

// A link has none of the skipped lines, so a line of its own has to give each warning again. A
// header does that as any other would, and a comment is looked for. Old links have these very
// lines.
type Trace = header(Text) | comment(Text) | in_policy

table trace_of(warning: Warning) -> Trace {
  :variable          => :header("Content-Security-Policy: $variable")
  :override          => :comment("# A later Header line of the config may replace or change a policy.")
  :ignored_tag       => :comment("# The page also has a policy in a tag that a browser ignores.")
  :nonce_placeholder => :in_policy
}

// The lines that give these warnings again, when they're below the same policies.
pub fn written_out(found: Set<Warning>) -> List<Text> {
  Warning.all.filter(warning => found.has(warning)).filter_map(warning => match trace_of(warning) {
    :header(line) | :comment(line) => line
    :in_policy => none
  })
}

pub fn noted_in(lines: [Str]) -> Set<Warning> {
  Set.of(Warning.all.filter(warning => trace_of(warning) is :comment(line) and lines.has(line)))
}

// Those about the whole paste come before those about its answers.
pub fn to_show(found: Set<Warning>, has_policy: Bool) -> List<Warning> {
  Warning.all
    .filter(warning => found.has(warning) and (has_policy or not warning.needs_policy))
    .sorted_by(warning => warning.needs_policy)
}
