// Tests one request against the policies, and keeps the working so that it can be shown.
import ./kinds
import ./meaning
import ./names { Name }
import ./pattern { Part, Pattern }
import ./policy { Directive, Entry, Policy, Standing }
import ./source { Flaw }
import ./upgrade { Transport }
import ./verdict { Request, Ruling }

// How one entry compares with the address.
pub data Comparison { entry: Text, pattern: Pattern, failed: List<Part> }

// Why someone might have expected a blocked request to be allowed.
pub type Clue =
  | replaced(fallback: Name)
  | ignored(directive: Name, standing: Standing)
  | unreadable(entry: Text, flaw: Flaw)
  | bare_domain(entry: Text)
  | subdomain(entry: Text)
  | missing_slash(entry: Text)
  | one_part_differs(entry: Text, part: Part)

// One policy's part in the trial. `request` is as that policy sees it.
pub data Hearing {
  request: Request,
  is_report_only: Bool,
  ruling: Ruling,
  governor: Directive?,
  comparisons: List<Comparison>,
  clues: List<Clue>,
}

// Each policy has one of the `hearings`. For an object that's also tested as a frame, it has one of
// the `frame_hearings` too.
pub data Trial {
  sent: Request,
  transport: Transport,
  blockers: List<Size>,
  hearings: List<Hearing>,
  frame_hearings: List<Hearing>,
}

pub fn Trial.hearings_of(self, index: Size) -> List<Hearing> {
  if @frame_hearings.is_empty() { return [@hearings[index]] }
  [@hearings[index], @frame_hearings[index]]
}

pub fn Trial.has_refusal(self) -> Bool {
  @hearings.any(hearing => not hearing.ruling.allows)
    or @frame_hearings.any(hearing => not hearing.ruling.allows)
}

pub fn Hearing.blocks(self) -> Bool { not @is_report_only and not @ruling.allows }

pub fn hold_trial(policies: [Policy], request: Request) -> Trial {
  // Any object but a picture is allowed only if a frame at its address would be.
  spec frame = Request { ..request, kind: :frame }
  spec sent_frame = upgrade.as_sent(policies, frame)
  claim result.blockers.is_empty()
    == (verdict.is_allowed(policies, result.sent)
      and if meaning.is_framed(request) { verdict.is_allowed(policies, sent_frame) })

  // The verdict is on the request that was typed, and the page says if that was upgraded.
  claim meaning.is_sent_for(result.sent, request, result.transport.is_upgraded())
  claim result.transport == upgrade.transport(policies, request)
  claim if result.transport == :blocked_before_upgrade { not result.blockers.is_empty() }

  claim are_hearings_of(result.hearings, policies, request, result.sent)
  claim if meaning.is_framed(request) {
    are_hearings_of(result.frame_hearings, policies, frame, sent_frame)
  } else {
    result.frame_hearings.is_empty()
  }

  // The policies that the verdict names are just those whose hearings say that they block it.
  claim every index in result.blockers { index < policies.size }
  claim every index in 0..policies.size {
    result.blockers.has(index) == any hearing in result.hearings_of(index) {
      not hearing.is_report_only and not hearing.ruling.allows
    }
  }

  hearings = hear_each(policies, request)
  frame_hearings = verdict.as_frame(request).map(framed => hear_each(policies, framed)) else []
  blockers = List
    .filled_by(policies.size, index => Size(index))
    .filter(index => hearings[index].blocks() or frame_hearings.get(index)?.blocks() == true)
  Trial {
    sent: upgrade.as_sent(policies, request),
    transport: upgrade.transport(policies, request),
    blockers,
    hearings,
    frame_hearings,
  }
}

// Each policy is heard in turn, on the request that was sent if it's enforced.
pub spec fn are_hearings_of(
  hearings: [Hearing],
  policies: [Policy],
  typed: Request,
  sent: Request,
) -> Bool {
  hearings.size == policies.size and every index, hearing in hearings {
    is_hearing_of(hearing, policies[index])
      and if hearing.request != sent {
        hearing.is_report_only and meaning.is_sent_for(hearing.request, typed, false)
      }
  }
}

fn hear_each(policies: [Policy], request: Request) -> List<Hearing> {
  claim are_hearings_of(result, policies, request, upgrade.as_sent(policies, request))

  (sent, reported) = (upgrade.as_sent(policies, request), upgrade.as_reported(policies, request))
  policies.map(policy => hear(policy, if policy.delivery.is_report_only { reported } else { sent }))
}

// A hearing shows its policy's own ruling and governing directive. One of its comparisons passes
// exactly when an entry of that directive matches.
pub spec fn is_hearing_of(hearing: Hearing, policy: Policy) -> Bool {
  request = hearing.request
  has_passed = any comparison in hearing.comparisons { comparison.failed.is_empty() }
  shows_governor = match kinds.governor(policy, request.kind) {
    none => hearing.governor is none and hearing.comparisons.is_empty()
    some(index) => hearing.governor == policy.directives[index]
      and has_passed
        == any entry in policy.directives[index].entries { meaning.matches(entry.source, request) }
  }

  shows_governor
    and hearing.ruling == verdict.ruling(policy, request)
    and hearing.is_report_only == policy.delivery.is_report_only
}

fn hear(policy: Policy, request: Request) -> Hearing {
  claim result.request == request and is_hearing_of(result, policy)

  ruling = verdict.ruling(policy, request)
  governor = kinds.governor(policy, request.kind).map(index => policy.directives[index])
  entries = governor?.entries else []
  comparisons = entries.filter_map(entry => compare(entry, request))
  var clues = List<Clue>()
  if ruling == :not_listed {
    clues = comparisons.filter_map(each => near_miss(each, request))
      + entries.filter_map(unreadable)
      + passed_over(policy, request)
  }

  Hearing {
    request,
    is_report_only: policy.delivery.is_report_only,
    ruling,
    governor,
    comparisons,
    clues,
  }
}

fn compare(entry: Entry, request: Request) -> Comparison? {
  // The four marks that are shown for an entry agree with the verdict.
  claim (result is some(found) and found.failed.is_empty()) == verdict.admits(entry, request)
  claim if result is some(found) { found.entry == entry.text }

  pattern = try verdict.pattern_for(entry, request)
  failed = Part.all.filter(part => not pattern.passes(part, request.target))
  Comparison { entry: entry.text, pattern, failed }
}

fn near_miss(comparison: Comparison, request: Request) -> Clue? {
  [part] = comparison.failed else return none
  (entry, pattern, target) = (comparison.entry, comparison.pattern, request.target)
  match part {
    :host if pattern.host == :subdomains_of(target.host) => :bare_domain(entry)
    :host if pattern.host is :exactly(name) and target.host.ends_with(".{name}") =>
      :subdomain(entry)
    :host => none
    :path if target.path.starts_with("{pattern.path}/") => :missing_slash(entry)
    else => :one_part_differs(entry, part)
  }
}

fn unreadable(entry: Entry) -> Clue? {
  :invalid(flaw) = entry.source else return none
  :unreadable(entry.text, flaw)
}

// The directives that would have allowed the request, if they had had a say.
fn passed_over(policy: Policy, request: Request) -> List<Clue> {
  var clues = List<Clue>()
  for index, directive in policy.directives {
    if not kinds.fallbacks(request.kind).has(directive.name) { continue }
    if not verdict.judge(directive, request).allows { continue }
    standing = policy.standing(index)
    clues.push(
      if standing == :in_force {
        :replaced(directive.name)
      } else {
        :ignored(directive.name, standing)
      }
    )
  }

  clues
}
