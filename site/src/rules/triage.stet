// Judges a violation by the pasted policies, and finds what each of them would need to allow it.
import ./address { Address }
import ./kinds { Kind }
import ./mend_specs
import ./policy { Policy }
import ./remedy
import ./review { Reading }
import ./source { Location, Source }
import ./trial { Hearing }
import ./upgrade { Transport }
import ./verdict { Request }
import ./violation { Violation }

// Why a policy can't be mended.
pub type Obstacle =
  | sandboxed
  | needs_trust
  | mixed_content
  | data_as_code
  | unlistable
  | refused_once_upgraded
  | needs_unsafe_keyword
  | no_hash

// An entry for the directive that `kind` would get. Inline code goes with scripts or stylesheets.
// `opens_frames` is as its remedy says.
pub data Addition { kind: Kind, entry: Text, opens_frames: Bool = false }
  where kind.has_address and kind != :ancestor

// Each number is a policy's position.
pub data Judgment {
  blockers: List<Size> = [],
  reporters: List<Size> = [],
  additions: List<(Size, Addition)> = [],
  obstacles: List<(Size, Obstacle)> = [],
}

pub fn Judgment.can_tick(self) -> Bool { @obstacles.is_empty() and not @additions.is_empty() }

pub fn judge(violation: Violation, policies: [Policy], site: Address) -> Judgment {
  claim mend_specs.asks_only_what_is_called_for(result, policies)

  if violation.target is some(target) {
    judge_address(Request { kind: violation.kind, site, target }, policies)
  } else {
    judge_code(violation.kind, violation.hash, policies)
  }
}

fn Judgment.add_refusal(edit self, index: Size, is_report_only: Bool) {
  if is_report_only { @reporters.push(index) } else { @blockers.push(index) }
}

fn judge_address(request: Request, policies: [Policy]) -> Judgment {
  claim mend_specs.asks_only_what_is_called_for(result, policies)

  // A trial keeps its working for every entry, and a mended policy may have thousands.
  if not trial.is_refused(policies, request) { return Judgment {} }

  held = trial.hold_trial(policies, request)
  var judgment = Judgment {}
  for index, policy in policies {
    invariant mend_specs.asks_only_what_is_called_for(judgment, policies)

    // Once the others let it through as it's written, it will be upgraded and tested again.
    if held.own_hearing(index).ruling.allows
        and held.transport == :blocked_before_upgrade
        and not verdict.is_allowed([policy], upgrade.after_upgrade(request)) {
      judgment.obstacles.push((index, :refused_once_upgraded))
    }

    refusals = held.hearings[index].filter(hearing => not hearing.ruling.allows)
    if not refusals.is_empty() { judgment.add_refusal(index, policy.delivery.is_report_only) }
    for hearing in refusals {
      found = remedy.for_hearing(hearing, held.transport) else {
        judgment.obstacles.push((index, lack_of_remedy(hearing, held.transport)))
        break
      }

      kind = hearing.request.kind
      prove kinds.governing(policy, kind) is some(governor)
        and not verdict.is_strict_dynamic(governor, kind)

      judgment.additions.append(
        found.added.map(entry => (Size(index), for_address(kind, entry.text, found.opens_frames)))
      )
    }
  }

  judgment
}

// Whatever a violation's address holds, its entry can't be a keyword, a nonce or a wildcard.
fn for_address(kind: Kind, entry: Str, opens_frames: Bool) -> Addition {
  require source.read_source(entry) is :own_origin
    | :scheme(_)
    | :location(Location { host: :exactly(_), .. })

  Addition { kind, entry, opens_frames }
}

fn lack_of_remedy(hearing: Hearing, transport: Transport) -> Obstacle {
  match hearing.ruling {
    :sandboxed => :sandboxed
    :needs_trust => :needs_trust
    _ if transport == :mixed_content => :mixed_content
    _ if hearing.request.target.scheme == "data" => :data_as_code
    else => :unlistable
  }
}

fn judge_code(kind: Kind, hash: Text?, policies: [Policy]) -> Judgment {
  proved require if hash is some(entry) { source.read_source(entry) is :hash(_) }
  claim mend_specs.asks_only_what_is_called_for(result, policies)

  var judgment = Judgment {}
  for index, policy in policies {
    invariant mend_specs.asks_only_what_is_called_for(judgment, policies)

    if allows_code(policy, kind, hash.map(source.read_source)) { continue }
    judgment.add_refusal(index, policy.delivery.is_report_only)
    if verdict.is_sandboxed(policy, kind) {
      judgment.obstacles.push((index, :sandboxed))
    } else if kind is not :inline_script | :inline_style {
      judgment.obstacles.push((index, :needs_unsafe_keyword))
    } else if hash is some(entry) {
      file_kind = if kind == :inline_script { Kind.script } else { :style }
      judgment.additions.push((index, Addition { kind: file_kind, entry }))
    } else {
      judgment.obstacles.push((index, :no_hash))
    }
  }

  judgment
}

// A violation doesn't say whether its code had a nonce or came from a trusted script.
pub fn allows_code(policy: Policy, kind: Kind, hash: Source?) -> Bool {
  if verdict.is_sandboxed(policy, kind) { return false }
  index = kinds.governor(policy, kind) else return true
  reading = Reading(policy.directives[index], kind)
  policy.directives[index].entries.any(entry => {
    (entry.source is :keyword(:unsafe_inline | :unsafe_eval) or entry.source == hash)
      and reading.is_allowed_by(entry.source)
  })
}
