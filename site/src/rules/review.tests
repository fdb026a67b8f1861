import ./helpers
import ./policy { read_policy }

fn first_review(text: Str) -> Review { review_policy(read_policy(text), helpers.shop)[0] }

fn statuses(text: Str) -> List<Status> { first_review(text).findings.map(it => it.status) }

fn statuses_for(text: Str, kind: Kind) -> List<Status> {
  (first_review(text).by_kind.get(kind) else panic("it isn't governed")).map(it => it.status)
}

test "an entry is redundant if it's repeated or covered" {
  expect statuses("script-src shop.example 'self' 'SELF' 'unsafe-eval' 'unsafe-eval'")
    == [:covered_by("'self'"), :in_effect, :duplicate, :in_effect, :duplicate]
}

test "'none' counts only when it's alone" {
  expect statuses("img-src 'none'") == [:in_effect]
  expect statuses("img-src 'none' data:") == [:none_among_others, :in_effect]
}

test "an entry may have no meaning in its directive" {
  expect statuses("img-src 'unsafe-inline' 'nonce-a' 'slef'")
    == [:meaningless_here, :meaningless_here, :invalid(:unknown_keyword)]
  expect statuses_for("img-src 'unsafe-inline'", :image) == [:meaningless_here]
  expect statuses("style-src 'strict-dynamic' 'self'") == [:meaningless_here, :in_effect]
}

test "a nonce sets 'unsafe-inline' aside, even where it allows nothing itself" {
  expect statuses("script-src-attr 'unsafe-inline' 'nonce-a'")
    == [:set_aside_by_nonce_or_hash, :in_effect]
  expect statuses("script-src-attr 'nonce-a'") == [:meaningless_here]
}

test "in default-src, 'strict-dynamic' sets a host aside for scripts but not for images" {
  text = "default-src 'self' 'strict-dynamic'"
  expect statuses_for(text, :script) == [:set_aside_by_strict_dynamic, :in_effect]
  expect statuses_for(text, :image) == [:in_effect]
  expect statuses(text) == [:in_effect, :in_effect]
  expect statuses("script-src 'self' 'strict-dynamic'")
    == [:set_aside_by_strict_dynamic, :in_effect]
}

test "an entry is superseded once other directives govern all that it applies to" {
  expect statuses("default-src 'self' 'unsafe-eval'; script-src a") == [:in_effect, :superseded]
  expect statuses("child-src a; frame-src b; worker-src c") == [:superseded]
  expect statuses("child-src a; frame-src b") == [:in_effect]
}

test "a setting's words aren't judged as sources" {
  expect statuses("report-uri /reports") == [:in_effect]
}

test "each mark gives a true reason" (picks: List<(u8, List<u8>)>) {
  for review in review_policy(helpers.policy_from(picks), helpers.shop) {
    sources = review.directive.entries.map(entry => entry.source)
    for finding in review.findings + review.by_kind.values().flatten() {
      expect review.directive.entries.has(Entry { text: finding.text, source: finding.source })
      match finding.status {
        :duplicate => expect sources.count(other => other == finding.source) > 1
        :covered_by(text) => {
          wider = policy.read_entry(text)
          expect review.directive.entries.has(wider) and text != finding.text
          wide = pattern.pattern_of(wider.source, helpers.shop) else panic("it covers nothing")
          expect pattern.pattern_of(finding.source, helpers.shop) is some(narrow)
            and wide.covers(narrow)
        }
        :invalid(flaw) => expect finding.source == :invalid(flaw)
        :none_among_others =>
          expect finding.source == :nothing and sources.any(other => other != :nothing)
        :set_aside_by_nonce_or_hash => expect sources.any(other => other is :nonce(_) | :hash(_))
        :set_aside_by_strict_dynamic => expect sources.has(:keyword(:strict_dynamic))
        :in_effect | :meaningless_here | :superseded =>
          expect review.standing != :in_force or finding.source is not :invalid(_)
      }
    }
  }
}

test "an entry that can't work in its directive gets a note" {
  text = each("frame-ancestors https://a.example/embed", "default-src 'inline-speculation-rules'")
  expect first_review(text).findings[0].is_notable()
}
