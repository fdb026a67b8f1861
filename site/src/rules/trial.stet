// Tests one request against the policies, and keeps the working so that it can be shown.
import ./kinds
import ./meaning
import ./names { Name }
import ./pattern { Part, Pattern }
import ./policy { Directive, Entry, Policy, Standing }
import ./source { Flaw }
import ./upgrade { Transport }
import ./verdict { Request, Ruling }

// How one entry compares with the address.
pub data Comparison { entry: Text, pattern: Pattern, failed: List<Part> }

// Why someone might have expected a blocked request to be allowed.
pub type Clue =
  | replaced(fallback: Name)
  | ignored(directive: Name, standing: Standing)
  | unreadable(entry: Text, flaw: Flaw)
  | bare_domain(entry: Text)
  | subdomain(entry: Text)
  | missing_slash(entry: Text)
  | one_part_differs(entry: Text, part: Part)

// One policy's part in the trial. `request` is as that policy sees it.
pub data Hearing {
  request: Request,
  is_report_only: Bool,
  ruling: Ruling,
  governor: Directive?,
  comparisons: List<Comparison>,
  clues: List<Clue>,
}

pub data Trial {
  sent: Request,
  transport: Transport,
  blockers: List<Size>,
  hearings: List<Hearing>,
}

pub fn hold_trial(policies: [Policy], request: Request) -> Trial {
  claim result.blockers.is_empty() == verdict.is_allowed(policies, result.sent)

  // No such object is allowed unless a frame at its address would be.
  claim if meaning.is_framed(request) and result.blockers.is_empty() {
    verdict.is_allowed(policies, upgrade.as_sent(policies, Request { ..request, kind: :frame }))
  }

  // The verdict is on the request that was typed, and the page says if that was upgraded.
  claim meaning.is_sent_for(result.sent, request, result.transport.is_upgraded())
  claim result.transport == upgrade.transport(policies, request)
  claim if result.transport == :blocked_before_upgrade { not result.blockers.is_empty() }

  // Each policy is heard in turn, on that same request if it's enforced.
  claim result.hearings.size == policies.size
  claim every index, hearing in result.hearings {
    is_hearing_of(hearing, policies[index])
      and if hearing.request != result.sent {
        hearing.is_report_only and meaning.is_sent_for(hearing.request, request, false)
      }
  }

  // The policies that the verdict names are just those whose hearings say that they block it.
  claim every index in result.blockers { index < policies.size }
  claim every index, hearing in result.hearings {
    result.blockers.has(index) == (not hearing.is_report_only and not hearing.ruling.allows)
  }

  sent = upgrade.as_sent(policies, request)
  reported = upgrade.as_reported(policies, request)
  Trial {
    sent,
    transport: upgrade.transport(policies, request),
    blockers: verdict.blockers(policies, sent),
    hearings: policies.map(
      policy => hear(policy, if policy.delivery.is_report_only { reported } else { sent })
    ),
  }
}

// A hearing shows its policy's own ruling and governing directive. One of its comparisons passes
// exactly when an entry of that directive matches.
pub spec fn is_hearing_of(hearing: Hearing, policy: Policy) -> Bool {
  request = hearing.request
  has_passed = any comparison in hearing.comparisons { comparison.failed.is_empty() }
  shows_governor = match kinds.governor(policy, request.kind) {
    none => hearing.governor is none and hearing.comparisons.is_empty()
    some(index) => hearing.governor == policy.directives[index]
      and has_passed
        == any entry in policy.directives[index].entries { meaning.matches(entry.source, request) }
  }

  shows_governor
    and hearing.ruling == verdict.ruling(policy, request)
    and hearing.is_report_only == policy.delivery.is_report_only
}

fn hear(policy: Policy, request: Request) -> Hearing {
  claim result.request == request and is_hearing_of(result, policy)

  ruling = verdict.ruling(policy, request)
  governor = kinds.governor(policy, request.kind).map(index => policy.directives[index])
  entries = governor?.entries else []
  comparisons = entries.filter_map(entry => compare(entry, request))
  var clues = List<Clue>()
  if ruling == :not_listed {
    clues = comparisons.filter_map(each => near_miss(each, request))
      + entries.filter_map(unreadable)
      + passed_over(policy, request)
  }

  Hearing {
    request,
    is_report_only: policy.delivery.is_report_only,
    ruling,
    governor,
    comparisons,
    clues,
  }
}

fn compare(entry: Entry, request: Request) -> Comparison? {
  // The four marks that are shown for an entry agree with the verdict.
  claim (result is some(found) and found.failed.is_empty()) == verdict.admits(entry, request)
  claim if result is some(found) { found.entry == entry.text }

  pattern = try verdict.pattern_for(entry, request)
  failed = Part.all.filter(part => not pattern.passes(part, request.target))
  Comparison { entry: entry.text, pattern, failed }
}

fn near_miss(comparison: Comparison, request: Request) -> Clue? {
  [part] = comparison.failed else return none
  (entry, pattern, target) = (comparison.entry, comparison.pattern, request.target)
  match part {
    :host if pattern.host == :subdomains_of(target.host) => :bare_domain(entry)
    :host if pattern.host is :exactly(name) and target.host.ends_with(".{name}") =>
      :subdomain(entry)
    :host => none
    :path if target.path.starts_with("{pattern.path}/") => :missing_slash(entry)
    else => :one_part_differs(entry, part)
  }
}

fn unreadable(entry: Entry) -> Clue? {
  :invalid(flaw) = entry.source else return none
  :unreadable(entry.text, flaw)
}

// The directives that would have allowed the request, if they had had a say.
fn passed_over(policy: Policy, request: Request) -> List<Clue> {
  var clues = List<Clue>()
  for index, directive in policy.directives {
    if not kinds.fallbacks(request.kind).has(directive.name) { continue }
    if not verdict.judge(directive, request).allows { continue }
    standing = policy.standing(index)
    clues.push(
      if standing == :in_force {
        :replaced(directive.name)
      } else {
        :ignored(directive.name, standing)
      }
    )
  }

  clues
}
