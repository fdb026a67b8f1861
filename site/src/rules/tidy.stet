// Writes a policy again without the parts that do nothing.
import ./address { Address }
import ./kinds { Kind }
import ./marks
import ./names { Name }
import ./overview
import ./policy { Directive, Entry, Policy }
import ./review { Finding, Review }
import ./verdict { Request }

pub fn tidy_copy(untidy: Policy, reviews: [Review]) -> Policy {
  claim every site: Address {
    if marks.are_reviews_of(reviews, untidy, site) { is_tidy_copy(result, untidy, reviews) }
  }

  kept = reviews.filter(review => review.standing != :repeated)
  Policy { directives: kept.map(tidy_directive), delivery: untidy.delivery }
}

fn tidy_directive(review: Review) -> Directive {
  claim if marks.is_one_for_each(review.findings, review.directive.entries) {
    is_tidy_form(result, review)
  }

  // After a missing semicolon, entries that look needless were meant for another directive.
  if not review.findings.any(can_go) or review.findings.any(finding => finding.slip is not none) {
    return review.directive
  }

  var entries = review.findings
    .filter(finding => not can_go(finding))
    .map(finding => Entry { text: finding.text, source: finding.source })
  if entries.is_empty() { entries.push(Entry { text: "'none'", source: :nothing }) }
  Directive { ..review.directive, entries }
}

// A mistake stays, since only its author knows what it should have said. So does whatever an older
// browser relies on.
fn can_go(finding: Finding) -> Bool {
  finding.status.is_redundant() or finding.status is :none_among_others | :meaningless_here
}

// The copy has a tidy form of each directive that isn't repeated, and nothing else.
pub spec fn is_tidy_copy(tidied: Policy, untidy: Policy, reviews: [Review]) -> Bool {
  loses_none = every review in reviews {
    review.standing == :repeated
      or any directive in tidied.directives { is_tidy_form(directive, review) }
  }

  tidied.delivery == untidy.delivery and loses_none and every directive in tidied.directives {
    any review in reviews {
      review.standing != :repeated and is_tidy_form(directive, review)
    }
  }
}

spec fn is_tidy_form(directive: Directive, review: Review) -> Bool {
  marks.drops_only_marked(directive, review.directive, review.findings)
    and directive.is_garbled == review.directive.is_garbled
    and (directive == review.directive
      or any finding in review.findings { finding.status != :in_effect })
}

// A tidy copy rules on every request as its original does.
pub proof fn copy_rules_alike(tidied: Policy, untidy: Policy, reviews: [Review], request: Request) {
  require marks.are_reviews_of(reviews, untidy, request.site)
    and is_tidy_copy(tidied, untidy, reviews)
  claim verdict.ruling(tidied, request) == verdict.ruling(untidy, request)

  copy_is_governed_alike(tidied, untidy, reviews, request.site, request.kind)
  if kinds.governor(untidy, request.kind) is some(index)
      and kinds.governor(tidied, request.kind) is some(at) {
    marks.marked_entries_do_nothing(untidy, reviews, index, request, tidied.directives[at])
  }
}

// It also has the same summary for every kind, including those of inline code.
pub proof fn copy_reaches_alike(
  tidied: Policy,
  untidy: Policy,
  reviews: [Review],
  site: Address,
  kind: Kind,
  has_trusted_types: Bool,
) {
  require marks.are_reviews_of(reviews, untidy, site) and is_tidy_copy(tidied, untidy, reviews)
  claim overview.reach(tidied, kind, site, has_trusted_types)
    == overview.reach(untidy, kind, site, has_trusted_types)
  claim overview.requires_trusted_types(tidied) == overview.requires_trusted_types(untidy)

  copy_obeys_alike(tidied, untidy, reviews, site, :require_trusted_types_for)
  copy_is_governed_alike(tidied, untidy, reviews, site, kind)
  copy_is_governed_alike(tidied, untidy, reviews, site, :frame)
  if kinds.governor(untidy, kind) is some(index) and kinds.governor(tidied, kind) is some(at) {
    overview.marked_entries_reach_nothing(
      tidied.directives[at],
      untidy.directives[index],
      reviews[index].findings,
      kind,
      site,
    )
  }
}

proof fn copy_is_governed_alike(
  tidied: Policy,
  untidy: Policy,
  reviews: [Review],
  site: Address,
  kind: Kind,
) {
  require marks.are_reviews_of(reviews, untidy, site) and is_tidy_copy(tidied, untidy, reviews)
  claim is_counterpart(tidied, kinds.governor(tidied, kind), reviews, kinds.governor(untidy, kind))
  claim verdict.is_sandboxed(tidied, kind) == verdict.is_sandboxed(untidy, kind)
  claim verdict.forbids_plugins(tidied, kind) == verdict.forbids_plugins(untidy, kind)

  prove every name in kinds.fallbacks(kind) {
    is_counterpart(tidied, tidied.find(name), reviews, untidy.find(name))
  }
}

// The same directives are in force, so an upgrade or a report is neither lost nor gained.
pub proof fn copy_obeys_alike(
  tidied: Policy,
  untidy: Policy,
  reviews: [Review],
  site: Address,
  name: Name,
) {
  require marks.are_reviews_of(reviews, untidy, site) and is_tidy_copy(tidied, untidy, reviews)
  claim is_counterpart(tidied, tidied.find(name), reviews, untidy.find(name))
}

pub spec fn is_counterpart(
  tidied: Policy,
  found: Size?,
  reviews: [Review],
  original: Size?,
) -> Bool {
  index = original else return found is none
  found is some(at)
    and at < tidied.directives.size
    and index < reviews.size
    and is_tidy_form(tidied.directives[at], reviews[index])
}
