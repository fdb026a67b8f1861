// A row for each kind of resource, saying what each policy does about it.
import ./address { Address }
import ./kinds { Kind }
import ./marks
import ./meaning
import ./names { Name }
import ./pattern
import ./policy { Directive, Policy }
import ./review { Finding, Reading, Review }
import ./source { Source }
import ./verdict { Request, Ruling }

// How much is let through, from the most to the least.
pub table Reach | label: Str {
  unrestricted  | "Not restricted"
  all_allowed   | "All allowed"
  any_host      | "Any host"
  listed        | "Listed sources"
  marked        | "By nonce or hash"
  trusted       | "By trusted code"
  blocked       | "All blocked"
}

// What one policy does about one kind. `ignored` has the directives that would have had a say, if a
// browser didn't ignore them. Only objects can have a `frame_governor`.
pub data Treatment {
  governor: Name?,
  frame_governor: Name?,
  findings: List<Finding>,
  ignored: List<Review>,
  is_sandboxed: Bool,
  is_report_only: Bool,
}

// `reach` is that of the strictest policy that's enforced. With `lacks_trusted_types`, the row has
// a 'trusted-types-eval' that doesn't count.
pub data Row { kind: Kind, reach: Reach, treatments: List<Treatment>, lacks_trusted_types: Bool }

// `reviews` has the review of each policy.
pub fn row(kind: Kind, policies: [Policy], reviews: [List<Review>], site: Address) -> Row {
  claim is_strictest(result.reach, policies, kind, site)
  claim result.kind == kind and result.treatments.size == policies.size
  claim every index, shown in result.treatments {
    is_treatment_of(shown, kind, policies[index], reviews[index])
  }

  // No eval is said to get through by trust unless Trusted Types are enforced.
  claim if kind == :eval and result.reach == :trusted {
    any policy in policies {
      not policy.delivery.is_report_only
        and policy.find(:require_trusted_types_for) is some(index)
        and any entry in policy.directives[index].entries { entry.text == "'script'" }
    }
  }

  has_trusted_types = policies.any(requires_trusted_types)
  reaches = policies
    .filter(policy => not policy.delivery.is_report_only)
    .map(policy => reach(policy, kind, site, has_trusted_types))
  treatments =
    List.filled_by(policies.size, index => treatment(kind, policies[index], reviews[index]))
  has_keyword = treatments.any(
    shown => shown.findings.any(finding => finding.source == :keyword(:trusted_types_eval))
  )
  Row {
    kind,
    reach: reaches.max_by(each => Int(each)) else :unrestricted,
    treatments,
    lacks_trusted_types: kind == :eval and has_keyword and not has_trusted_types,
  }
}

// Unlike other keywords, this one has to be in lowercase.
pub fn requires_trusted_types(policy: Policy) -> Bool {
  index = policy.find(:require_trusted_types_for) else return false
  not policy.delivery.is_report_only
    and policy.directives[index].entries.any(entry => entry.text == "'script'")
}

pub spec fn is_strictest(summary: Reach, policies: [Policy], kind: Kind, site: Address) -> Bool {
  has_trusted_types = any policy in policies { requires_trusted_types(policy) }
  is_strict_enough = every policy in policies {
    policy.delivery.is_report_only
      or Int(reach(policy, kind, site, has_trusted_types)) <= Int(summary)
  }

  is_strict_enough
    and (summary == :unrestricted or any policy in policies {
      not policy.delivery.is_report_only and reach(policy, kind, site, has_trusted_types) == summary
    })
}

// A row shows the directive that the verdict comes from, with its marks.
pub spec fn is_treatment_of(
  shown: Treatment,
  kind: Kind,
  policy: Policy,
  reviews: [Review],
) -> Bool {
  shows_governor = match kinds.governor(policy, kind) {
    none => shown.governor is none and shown.findings.is_empty()
    some(index) => shown.governor == policy.directives[index].name
      and index < reviews.size
      and shown.findings == (reviews[index].by_kind.get(kind) else [])
  }

  shows_governor
    and shown.frame_governor
      == if kind == :object { kinds.governing(policy, :frame)?.name } else { none }
    and shown.is_report_only == policy.delivery.is_report_only
    and every ignored in shown.ignored { ignored.standing != :in_force }
}

fn treatment(kind: Kind, policy: Policy, reviews: [Review]) -> Treatment {
  claim is_treatment_of(result, kind, policy, reviews)

  position = kinds.governor(policy, kind)
  governor = position.map(index => policy.directives[index].name)
  consulted = kinds.consulted(kind, governor)
  Treatment {
    governor,
    frame_governor: frame_governor(policy, kind).map(index => policy.directives[index].name),
    findings: if position is some(index) { reviews[index].by_kind.get(kind) else [] } else { [] },
    ignored: reviews.filter(
      each => each.standing != :in_force and consulted.has(each.directive.name)
    ),
    is_sandboxed: verdict.is_sandboxed(policy, kind) or verdict.forbids_plugins(policy, kind),
    is_report_only: policy.delivery.is_report_only,
  }
}

// The position of the directive that tests this kind as a frame.
pub fn frame_governor(policy: Policy, kind: Kind) -> Size? {
  if kind == :object { kinds.governor(policy, :frame) } else { none }
}

// Whether a test can give this ruling when the policy has this reach.
pub table can_follow(ruling: Ruling, summary: Reach) -> Bool {
  :unrestricted                             | :unrestricted or :any_host      => true
  _                                         | :unrestricted or :all_allowed   => false
  :listed                                   | :any_host or :listed            => true
  :by_nonce or :by_hash                     | :any_host or :listed or :marked => true
  :by_trust                                 | :marked or :trusted             => true
  :not_listed or :needs_trust or :sandboxed | _                               => true
  _                                         | _                               => false
}

// `has_trusted_types` is whether any of the page's policies requires them.
pub fn reach(policy: Policy, kind: Kind, site: Address, has_trusted_types: Bool) -> Reach {
  claim every request: Request {
    if request.kind == kind and request.site == site {
      can_follow(verdict.ruling(policy, request), result)
    }
  }

  claim (result == :unrestricted)
    == (kinds.governor(policy, kind) is none
      and not verdict.is_sandboxed(policy, kind)
      and not verdict.forbids_plugins(policy, kind)
      and (kind != :object or kinds.governor(policy, :frame) is none))

  if verdict.is_sandboxed(policy, kind) { return :blocked }
  index = kinds.governor(policy, kind) else {
    // Neither of these stops a picture.
    stops_some = verdict.forbids_plugins(policy, kind) or frame_governor(policy, kind) is not none
    return if stops_some { :any_host } else { :unrestricted }
  }

  prove every request: Request {
    if request.kind == kind and request.site == site {
      can_follow(
        verdict.judge(policy.directives[index], request),
        directive_reach(policy.directives[index], kind, site),
      )
    }
  } by {
    ruling_follows_reach(policy.directives[index], request)
  }

  // For eval, only 'trusted-types-eval' goes by trust.
  widest = directive_reach(policy.directives[index], kind, site)
  if kind == :eval and widest == :trusted and not has_trusted_types { :blocked } else { widest }
}

proof fn ruling_follows_reach(directive: Directive, request: Request) {
  claim can_follow(
    verdict.judge(directive, request),
    directive_reach(directive, request.kind, request.site),
  )

  // An entry that matches an address is one of those that list sources.
  prove every entry in directive.entries {
    if meaning.matches(entry.source, request) {
      reach_of(entry.source, request.kind, request.site) is :any_host | :listed
    }
  }
}

// A directive reaches as far as its widest entry that counts.
pub fn directive_reach(directive: Directive, kind: Kind, site: Address) -> Reach {
  claim every entry in directive.entries {
    if Reading(directive, kind).is_allowed_by(entry.source) {
      Int(result) <= Int(reach_of(entry.source, kind, site))
    }
  }

  claim result == :blocked or any entry in directive.entries {
    Reading(directive, kind).is_allowed_by(entry.source)
      and result == reach_of(entry.source, kind, site)
  }

  reading = Reading(directive, kind)
  allowing = directive.entries.filter(entry => reading.is_allowed_by(entry.source))
  allowing.map(entry => reach_of(entry.source, kind, site)).min_by(each => Int(each)) else :blocked
}

fn reach_of(entry: Source, kind: Kind, site: Address) -> Reach {
  if pattern.pattern_of(entry, site) is some(found) {
    // Only a connection can be a WebSocket.
    is_for_web = found.schemes.has("https") or (kind == :connection and found.schemes.has("wss"))
    return if found.host == :any_host and is_for_web { :any_host } else { :listed }
  }

  match entry {
    :keyword(:unsafe_inline | :unsafe_eval) => :all_allowed
    :nonce(_) | :hash(_) => :marked
    else => :trusted
  }
}

// Whatever address is then tested, the verdict bears out "All blocked" or "Not restricted".
pub proof fn verdict_agrees_with_row(policies: [Policy], request: Request, summary: Reach) {
  require is_strictest(summary, policies, request.kind, request.site)

  claim if verdict.is_allowed(policies, request) {
    summary != :blocked
  } else {
    summary != :unrestricted
  }

  // Nor is an object that's "Not restricted" blocked as a frame.
  claim if request.kind == :object and summary == :unrestricted {
    every frame: Request { frame.kind != :frame or verdict.is_allowed(policies, frame) }
  }
}

// Deleting marked entries changes no row's summary, and so nothing for inline code either.
pub proof fn marked_entries_reach_nothing(
  shorter: Directive,
  directive: Directive,
  findings: [Finding],
  kind: Kind,
  site: Address,
) {
  spec before = Reading(directive, kind)
  spec after = Reading(shorter, kind)

  require marks.leaves_enough(findings, directive.entries, before, site)
  require marks.drops_only_marked(shorter, directive, findings)

  claim directive_reach(shorter, kind, site) == directive_reach(directive, kind, site)

  prove every entry in directive.entries {
    if before.heeds(entry.source) and entry.source is :keyword(_) | :nonce(_) | :hash(_) {
      meaning.lists(shorter, entry.source)
    }
  }

  prove every entry in shorter.entries {
    after.is_allowed_by(entry.source) == before.is_allowed_by(entry.source)
  }

  prove every entry in directive.entries {
    if before.is_allowed_by(entry.source) {
      any kept in shorter.entries {
        before.is_allowed_by(kept.source)
          and Int(reach_of(kept.source, kind, site)) <= Int(reach_of(entry.source, kind, site))
      }
    }
  } by {
    prove before.heeds(entry.source)
    prove every finding in findings {
      if marks.stands_in_for(finding.source, entry.source, site) {
        before.is_allowed_by(finding.source)
          and Int(reach_of(finding.source, kind, site)) <= Int(reach_of(entry.source, kind, site))
      }
    }
  }
}
