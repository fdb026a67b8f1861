// Tests one request against the policies, and keeps the working so that it can be shown.
import ./kinds
import ./meaning
import ./names { Name }
import ./pattern { Part, Pattern }
import ./policy { Directive, Entry, Policy, Standing }
import ./source { Flaw }
import ./upgrade { Transport }
import ./verdict { Request, Ruling }

// How one entry compares with the address.
pub data Comparison { entry: Text, pattern: Pattern, failed: List<Part> }

// Why someone might have expected a blocked request to be allowed.
pub type Clue =
  | replaced(fallback: Name)
  | ignored(directive: Name, standing: Standing)
  | unreadable(entry: Text, flaw: Flaw)
  | bare_domain(entry: Text)
  | subdomain(entry: Text)
  | missing_slash(entry: Text)
  | one_part_differs(entry: Text, part: Part)

// Most requests are tested in only one way. An object that isn't a picture is tested in two.
pub type Way = only | as_object | as_frame

// An upgrade can make the request that's enforced on differ from the one that's reported on.
data Test { way: Way, sent: Request, reported: Request }

// One policy's part in one test. `request` is as that policy sees it.
pub data Hearing {
  way: Way,
  request: Request,
  is_report_only: Bool,
  ruling: Ruling,
  governor: Directive?,
  comparisons: List<Comparison>,
  clues: List<Clue>,
}

// `hearings` has a list for each policy, with a hearing for each of the `ways`.
pub data Trial {
  sent: Request,
  transport: Transport,
  ways: List<Way>,
  blockers: List<Size>,
  hearings: List<List<Hearing>>,
}

// A policy's hearing of the request as the kind that it is.
pub fn Trial.own_hearing(self, index: Size) -> read Hearing { @hearings[index][0] }

pub fn Trial.has_refusal(self) -> Bool {
  @hearings.any(heard => heard.any(hearing => not hearing.ruling.allows))
}

pub fn Trial.is_blocked(self, way: Way) -> Bool {
  @hearings.any(heard => heard.any(hearing => hearing.way == way and hearing.blocks()))
}

pub fn Hearing.blocks(self) -> Bool { not @is_report_only and not @ruling.allows }

pub fn hold_trial(policies: [Policy], request: Request) -> Trial {
  // Any object but a picture is allowed only if a frame at its address would be.
  spec frame = Request { ..request, kind: :frame }
  spec sent_frame = upgrade.as_sent(policies, frame)
  claim result.blockers.is_empty()
    == (verdict.is_allowed(policies, result.sent)
      and if meaning.is_framed(request) { verdict.is_allowed(policies, sent_frame) })

  // The verdict is on the request that was typed, and the page says if that was upgraded.
  claim meaning.is_sent_for(result.sent, request, result.transport.is_upgraded())
  claim result.transport == upgrade.transport(policies, request)
  claim if result.transport == :blocked_before_upgrade { not result.blockers.is_empty() }

  // Each policy is heard in turn, once in each way.
  claim if meaning.is_framed(request) {
    result.ways == [:as_object, :as_frame]
  } else {
    result.ways == [:only]
  }

  claim result.hearings.size == policies.size
  claim every index, heard in result.hearings {
    heard.size == result.ways.size
      and is_heard_on(heard[0], result.ways[0], policies[index], request, result.sent)
      and if meaning.is_framed(request) {
        is_heard_on(heard[1], :as_frame, policies[index], frame, sent_frame)
      }
  }

  // The policies that the verdict names are just those whose hearings say that they block it.
  claim every index in result.blockers { index < policies.size }
  claim every index in 0..policies.size {
    result.blockers.has(index) == any hearing in result.hearings[index] {
      not hearing.is_report_only and not hearing.ruling.allows
    }
  }

  tests = tests_of(policies, request)
  hearings = policies.map(policy => tests.map(test => hear(policy, test)))
  blockers = List
    .filled_by(policies.size, index => Size(index))
    .filter(index => hearings[index].any(hearing => hearing.blocks()))
  Trial {
    sent: upgrade.as_sent(policies, request),
    transport: upgrade.transport(policies, request),
    ways: tests.map(test => test.way),
    blockers,
    hearings,
  }
}

// Whether a trial would have a refusal. This keeps no working, so it's quick on a long policy.
pub fn is_refused(policies: [Policy], request: Request) -> Bool {
  tests_of(policies, request)
    .any(test => policies.any(policy => not verdict.ruling(policy, test.seen_by(policy)).allows))
}

fn tests_of(policies: [Policy], request: Request) -> List<Test> {
  frame = verdict.as_frame(request) else return [Test(:only, policies, request)]
  [Test(:as_object, policies, request), Test(:as_frame, policies, frame)]
}

fn Test.new(way: Way, policies: [Policy], request: Request) -> Test {
  (sent, reported) = (upgrade.as_sent(policies, request), upgrade.as_reported(policies, request))
  Test { way, sent, reported }
}

fn Test.seen_by(self, policy: Policy) -> read Request {
  if policy.delivery.is_report_only { @reported } else { @sent }
}

// A policy is heard on the request that was sent, if it's enforced.
pub spec fn is_heard_on(
  hearing: Hearing,
  way: Way,
  policy: Policy,
  typed: Request,
  sent: Request,
) -> Bool {
  hearing.way == way
    and is_hearing_of(hearing, policy)
    and if hearing.request != sent {
      hearing.is_report_only and meaning.is_sent_for(hearing.request, typed, false)
    }
}

// A hearing shows its policy's own ruling and governing directive. One of its comparisons passes
// exactly when an entry of that directive matches.
pub spec fn is_hearing_of(hearing: Hearing, policy: Policy) -> Bool {
  request = hearing.request
  has_passed = any comparison in hearing.comparisons { comparison.failed.is_empty() }
  shows_governor = match kinds.governor(policy, request.kind) {
    none => hearing.governor is none and hearing.comparisons.is_empty()
    some(index) => hearing.governor == policy.directives[index]
      and has_passed
        == any entry in policy.directives[index].entries { meaning.matches(entry.source, request) }
  }

  shows_governor
    and hearing.ruling == verdict.ruling(policy, request)
    and hearing.is_report_only == policy.delivery.is_report_only
}

fn hear(policy: Policy, test: Test) -> Hearing {
  claim result.way == test.way and result.request == test.seen_by(policy)
  claim is_hearing_of(result, policy)

  request = test.seen_by(policy)
  ruling = verdict.ruling(policy, request)
  governor = kinds.governor(policy, request.kind).map(index => policy.directives[index])
  entries = governor?.entries else []
  comparisons = entries.filter_map(entry => compare(entry, request))
  var clues = List<Clue>()
  if ruling == :not_listed {
    clues = comparisons.filter_map(each => near_miss(each, request))
      + entries.filter_map(unreadable)
      + passed_over(policy, request)
  }

  Hearing {
    way: test.way,
    request,
    is_report_only: policy.delivery.is_report_only,
    ruling,
    governor,
    comparisons,
    clues,
  }
}

fn compare(entry: Entry, request: Request) -> Comparison? {
  // The four marks that are shown for an entry agree with the verdict.
  claim (result is some(found) and found.failed.is_empty()) == verdict.admits(entry, request)
  claim if result is some(found) { found.entry == entry.text }

  pattern = try verdict.pattern_for(entry, request)
  failed = Part.all.filter(part => not pattern.passes(part, request.target))
  Comparison { entry: entry.text, pattern, failed }
}

fn near_miss(comparison: Comparison, request: Request) -> Clue? {
  [part] = comparison.failed else return none
  (entry, pattern, target) = (comparison.entry, comparison.pattern, request.target)
  match part {
    :host if pattern.host == :subdomains_of(target.host) => :bare_domain(entry)
    :host if pattern.host is :exactly(name) and target.host.ends_with(".{name}") =>
      :subdomain(entry)
    :host => none
    :path if target.path.starts_with("{pattern.path}/") => :missing_slash(entry)
    else => :one_part_differs(entry, part)
  }
}

fn unreadable(entry: Entry) -> Clue? {
  :invalid(flaw) = entry.source else return none
  :unreadable(entry.text, flaw)
}

// The directives that would have allowed the request, if they had had a say.
fn passed_over(policy: Policy, request: Request) -> List<Clue> {
  var clues = List<Clue>()
  for index, directive in policy.directives {
    if not kinds.fallbacks(request.kind).has(directive.name) { continue }
    if not verdict.judge(directive, request).allows { continue }
    standing = policy.standing(index)
    clues.push(
      if standing == :in_force {
        :replaced(directive.name)
      } else {
        :ignored(directive.name, standing)
      }
    )
  }

  clues
}
