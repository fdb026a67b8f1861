// Tests one request against the policies, and keeps the working so that it can be shown.
import ./kinds
import ./names { Name }
import ./pattern { Part, Pattern }
import ./policy { Directive, Entry, Policy, Standing }
import ./source { Flaw }
import ./upgrade { Transport }
import ./verdict { Request, Ruling }

// How one entry compares with the address.
pub data Comparison { entry: Text, pattern: Pattern, failed: List<Part> }

// Why someone might have expected a blocked request to be allowed.
pub type Clue =
  | replaced(fallback: Name)
  | ignored(directive: Name, standing: Standing)
  | unreadable(entry: Text, flaw: Flaw)
  | bare_domain(entry: Text)
  | subdomain(entry: Text)
  | missing_slash(entry: Text)
  | one_part_differs(entry: Text, part: Part)

// One policy's part in the trial. `request` is as that policy sees it.
pub data Hearing {
  request: Request,
  is_report_only: Bool,
  ruling: Ruling,
  governor: Directive?,
  comparisons: List<Comparison>,
  clues: List<Clue>,
}

pub data Trial {
  sent: Request,
  transport: Transport,
  blockers: List<Size>,
  hearings: List<Hearing>,
}

pub fn hold_trial(policies: [Policy], request: Request) -> Trial {
  claim result.blockers.is_empty() == verdict.is_allowed(policies, result.sent)

  sent = upgrade.as_sent(policies, request)
  reported = upgrade.as_reported(policies, request)
  Trial {
    sent,
    transport: upgrade.transport(policies, request),
    blockers: verdict.blockers(policies, sent),
    hearings: policies.map(
      policy => hear(policy, if policy.delivery.is_report_only { reported } else { sent })
    ),
  }
}

fn hear(policy: Policy, request: Request) -> Hearing {
  ruling = verdict.ruling(policy, request)
  governor = kinds.governor(policy, request.kind).map(index => policy.directives[index])
  entries = governor?.entries else []
  comparisons = entries.filter_map(entry => compare(entry, request))
  var clues = List<Clue>()
  if ruling == :not_listed {
    clues = comparisons.filter_map(each => near_miss(each, request))
      + entries.filter_map(unreadable)
      + passed_over(policy, request)
  }

  Hearing {
    request,
    is_report_only: policy.delivery.is_report_only,
    ruling,
    governor,
    comparisons,
    clues,
  }
}

fn compare(entry: Entry, request: Request) -> Comparison? {
  // The four marks that are shown for an entry agree with the verdict.
  claim (result is some(found) and found.failed.is_empty()) == verdict.admits(entry, request)

  pattern = try verdict.pattern_for(entry, request)
  failed = Part.all.filter(part => not pattern.passes(part, request.target))
  Comparison { entry: entry.text, pattern, failed }
}

fn near_miss(comparison: Comparison, request: Request) -> Clue? {
  [part] = comparison.failed else return none
  (entry, pattern, target) = (comparison.entry, comparison.pattern, request.target)
  match part {
    :host if pattern.host == :subdomains_of(target.host) => :bare_domain(entry)
    :host if pattern.host is :exactly(name) and target.host.ends_with(".{name}") =>
      :subdomain(entry)
    :host => none
    :path if target.path.starts_with("{pattern.path}/") => :missing_slash(entry)
    else => :one_part_differs(entry, part)
  }
}

fn unreadable(entry: Entry) -> Clue? {
  :invalid(flaw) = entry.source else return none
  :unreadable(entry.text, flaw)
}

// The directives that would have allowed the request, if they had had a say.
fn passed_over(policy: Policy, request: Request) -> List<Clue> {
  var clues = List<Clue>()
  for index, directive in policy.directives {
    if not kinds.fallbacks(request.kind).has(directive.name) { continue }
    if not verdict.judge(directive, request).allows { continue }
    standing = policy.standing(index)
    clues.push(
      if standing == :in_force {
        :replaced(directive.name)
      } else {
        :ignored(directive.name, standing)
      }
    )
  }

  clues
}
