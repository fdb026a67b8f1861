// What the marks of a review promise. None of this runs.
import ./address { Address }
import ./kinds { Kind }
import ./meaning
import ./pattern
import ./policy { Directive, Entry, Policy }
import ./review { Finding, Reading, Review }
import ./source { Source }
import ./verdict { Request }

pub spec fn are_reviews_of(reviews: [Review], policy: Policy, site: Address) -> Bool {
  reviews.size == policy.directives.size
    and every index in 0..reviews.size { is_review_of(reviews[index], policy, index, site) }
}

pub spec fn is_review_of(review: Review, policy: Policy, index: Size, site: Address) -> Bool {
  require index < policy.directives.size

  directive = policy.directives[index]
  is_judged = review.standing == :in_force and directive.name.role == :sources
  identical(review.directive, directive)
    and review.standing == policy.standing(index)
    and is_one_for_each(review.findings, directive.entries)
    and if is_judged {
      leaves_none_covered(review.findings, site)
    } else {
      every finding in review.findings { finding.status == :in_effect }
    }
    and every kind: Kind {
      if kinds.governor(policy, kind) == index {
        leaves_enough(review.findings, directive.entries, Reading(directive, kind), site)
          and review.by_kind.get(kind) is some(in_row)
          and leaves_enough(in_row, directive.entries, Reading(directive, kind), site)
          and leaves_none_covered(in_row, site)
      } else {
        not review.by_kind.has(kind)
      }
    }
}

pub spec fn is_one_for_each(findings: [Finding], entries: [Entry]) -> Bool {
  findings.size == entries.size and every at, entry in entries {
    findings[at].text == entry.text and findings[at].source == entry.source
  }
}

// Of the entries that are left unmarked, none repeats or covers another.
pub spec fn leaves_none_covered(findings: [Finding], site: Address) -> Bool {
  every a, first in findings {
    every b, second in findings {
      if a != b and first.status == :in_effect and second.status == :in_effect {
        not stands_in_for(first.source, second.source, site)
      }
    }
  }
}

// Whatever an entry does for this kind, an unmarked entry does too.
pub spec fn leaves_enough(
  findings: [Finding],
  entries: [Entry],
  reading: Reading,
  site: Address,
) -> Bool {
  every entry in entries {
    if reading.heeds(entry.source) and entry.source is not :invalid(_) | :nothing {
      any finding in findings {
        finding.status == :in_effect
          and reading.heeds(finding.source)
          and stands_in_for(finding.source, entry.source, site)
      }
    }
  }
}

// A row keeps every unmarked entry that its kind heeds, and unmarks no covered one.
pub spec fn is_row_of(in_row: [Finding], listed: [Finding], reading: Reading) -> Bool {
  keeps_heeded = every finding in listed {
    if finding.status == :in_effect and reading.heeds(finding.source) { in_row.has(finding) }
  }

  keeps_heeded and every site: Address {
    if leaves_none_covered(listed, site) { leaves_none_covered(in_row, site) }
  }
}

pub spec fn stands_in_for(kept: Source, other: Source, site: Address) -> Bool {
  opaque

  kept == other
    or (pattern.pattern_of(kept, site) is some(wide)
      and pattern.pattern_of(other, site) is some(narrow)
      and wide.covers(narrow))
}

// `shorter` is the directive without some or all of the entries that `findings` marks or leaves
// out.
pub spec fn drops_only_marked(
  shorter: Directive,
  directive: Directive,
  findings: [Finding],
) -> Bool {
  adds_nothing = every entry in shorter.entries {
    entry.source == :nothing or meaning.lists(directive, entry.source)
  }

  adds_nothing and shorter.name == directive.name and every finding in findings {
    if finding.status == :in_effect { meaning.lists(shorter, finding.source) }
  }
}

// Whoever trusts the marks, in a row or under a directive, and deletes any of the entries that are
// redundant or ignored, changes no ruling.
pub proof fn marked_entries_do_nothing(
  policy: Policy,
  reviews: [Review],
  index: Size,
  request: Request,
  shorter: Directive,
) {
  require are_reviews_of(reviews, policy, request.site)
  require kinds.governor(policy, request.kind) == index

  spec directive = policy.directives[index]
  spec in_row = reviews[index].by_kind.get(request.kind) else []

  require drops_only_marked(shorter, directive, reviews[index].findings)
    or drops_only_marked(shorter, directive, in_row)

  claim verdict.judge(shorter, request) == verdict.judge(directive, request)

  // Both sets of marks leave enough, so the same argument serves for each.
  if drops_only_marked(shorter, directive, in_row) {
    is_judged_alike(shorter, directive, in_row, request)
  } else {
    is_judged_alike(shorter, directive, reviews[index].findings, request)
  }
}

proof fn is_judged_alike(
  shorter: Directive,
  directive: Directive,
  findings: [Finding],
  request: Request,
) {
  require leaves_enough(findings, directive.entries, Reading(directive, request.kind), request.site)
  require drops_only_marked(shorter, directive, findings)
  claim verdict.judge(shorter, request) == verdict.judge(directive, request)

  // Each way of allowing a request is kept: a nonce, hashes, trust and a matching entry.
  prove meaning.has_listed_nonce(shorter, request) == meaning.has_listed_nonce(directive, request)
  prove meaning.has_listed_hashes(shorter, request) == meaning.has_listed_hashes(directive, request)
  prove meaning.goes_by_trust(shorter, request) == meaning.goes_by_trust(directive, request)
  prove every entry in directive.entries {
    if meaning.matches(entry.source, request) and not meaning.goes_by_trust(directive, request) {
      any kept in shorter.entries { meaning.matches(kept.source, request) }
    }
  } by {
    prove Reading(directive, request.kind).heeds(entry.source)
    prove every finding in findings {
      if stands_in_for(finding.source, entry.source, request.site) {
        meaning.matches(finding.source, request)
      }
    } by {
      stand_in_matches(finding.source, entry.source, request)
    }
  }
}

proof fn standing_in_carries_over(first: Source, second: Source, third: Source, site: Address) {
  require stands_in_for(first, second, site) and stands_in_for(second, third, site)
  claim stands_in_for(first, third, site)
}

pub proof fn all_stand_in(kept: [Entry], between: [Entry], given: [Entry], site: Address) {
  require between.size == given.size
  require every at, entry in given { stands_in_for(between[at].source, entry.source, site) }
  require every other in between {
    any entry in kept { stands_in_for(entry.source, other.source, site) }
  }

  claim every other in given {
    any entry in kept { stands_in_for(entry.source, other.source, site) }
  }

  prove every at, other in given {
    any entry in kept { stands_in_for(entry.source, other.source, site) }
  } by {
    if kept.first_where(each => stands_in_for(each.source, between[at].source, site))
        is some(entry) {
      standing_in_carries_over(entry.source, between[at].source, other.source, site)
    }
  }
}

pub proof fn stand_in_matches(kept: Source, other: Source, request: Request) {
  require stands_in_for(kept, other, request.site) and meaning.matches(other, request)
  claim meaning.matches(kept, request)

  // Covering is about patterns, and `admits` ties those to what an entry means.
  prove verdict.admits(Entry { text: "", source: other }, request)
  prove verdict.admits(Entry { text: "", source: kept }, request)
}
