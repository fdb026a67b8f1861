import ./helpers

fn standings(text: Str, delivery: Delivery = Delivery {}) -> List<Standing> {
  policy = read_policy(text, delivery: delivery)
  List.filled_by(policy.directives.size, index => policy.standing(index))
}

test "directives are split at semicolons, and entries at any whitespace" {
  policy = read_policy(" ;IMG-SRC\t'self'\n  data: ;; sandbox;")
  expect policy.directives.map(it => it.text()) == ["IMG-SRC 'self' data:", "sandbox"]
  expect policy.directives.map(it => it.name) == [:img_src, :sandbox]
}

test "only the first of a repeated directive counts, whatever its case" {
  expect standings("img-src a; font-src b; IMG-SRC c; img-src")
    == [:in_force, :in_force, :repeated, :repeated]
}

test "unknown, retired and garbled directives are ignored" {
  expect standings("img_src a; script-src: b; prefetch-src c; font-src ‘self’")
    == [:unknown, :unknown, :retired, :garbled]
}

test "some directives depend on how the policy is delivered" {
  text = "frame-ancestors a; sandbox; upgrade-insecure-requests"
  expect standings(text) == [:in_force, :in_force, :in_force]
  expect standings(text, delivery: Delivery { is_meta_tag: true })
    == [:not_for_meta_tags, :not_for_meta_tags, :in_force]
  expect standings(text, delivery: Delivery { is_report_only: true })
    == [:in_force, :not_for_report_only, :not_for_report_only]
  expect standings("img-src a", delivery: Delivery { is_meta_tag: true, is_report_only: true })
    == [:not_for_meta_tags]
}

table Gap   | text: Str {
  space     | " "
  tab       | "\t"
  new_line  | "\r\n  "
  form_feed | "\u{c}"
}

test "however a policy is spaced or capitalized, just its repeats are marked" (
  written: List<(Name, Gap, u16, List<u8>)>,
) {
  var text = "", expected = List<(Name, List<Text>, Bool)>()
  for (name, gap, capitals, numbers) in written {
    hosts = numbers.map(number => "host-{number}.example")
    words = [helpers.in_mixed_case(name.text(), capitals)] + hosts
    text += "{gap.text}{words.join(gap.text)};{gap.text};"
    is_repeat = name != :unknown and expected.any(earlier => earlier.0 == name)
    expected.push((name, hosts, is_repeat))
  }

  policy = read_policy(text)
  expect policy.directives.size == expected.size
  for index, directive in policy.directives {
    entries = directive.entries.map(entry => entry.text)
    expect (directive.name, entries, policy.standing(index) == :repeated) == expected[index]
    expect not directive.is_garbled
  }

  expect read_policy(policy.text()) == policy
}

test "a nonce is a placeholder if it has a template's mark, and nothing else is one" {
  for nonce in ["$id", `${id}`, `{{ id }}`, `{id}`, "%id%", "<?= id ?>", "a$"] {
    expect read_policy("img-src *; style-src 'self' 'NONCE-{nonce}'").has_nonce_placeholder()
  }

  for entries in [
    "'nonce-abc' a.example/%20 $hosts",
    "'nonce-a.b'",
    "'sha256-$id'",
    "a/nonce-%20",
  ] {
    expect not read_policy("script-src {entries}").has_nonce_placeholder()
  }
}
