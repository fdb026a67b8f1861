// What a mended policy promises, for the claims of mend.stet and its helpers. None of this runs.
import ./address { Address }
import ./kinds { Kind }
import ./marks
import ./meaning
import ./mend { Change, Mended }
import ./names { Name }
import ./policy { Directive, Entry, Policy }
import ./review { Reading }
import ./source { Source }
import ./triage { Addition, Judgment }
import ./verdict { Request }
import ./wildcards

pub spec fn in_force(policy: Policy, name: Name) -> Directive? {
  policy.find(name).map(index => policy.directives[index])
}

// The kinds that an entry added for `added_for` can ever count for.
pub spec fn can_reach(added_for: Kind, kind: Kind) -> Bool {
  kind == added_for
    or (added_for == :script and kind is :worker | :inline_script | :event_handler | :eval)
    or (added_for == :style and kind is :inline_style | :style_attribute)
}

// An entry is an address or a hash, and is only added where something is refused. Otherwise a hash
// could turn 'unsafe-inline' off, and a new worker-src could lose 'strict-dynamic'.
pub spec fn is_called_for(entry: Source, kind: Kind, pasted: Policy) -> Bool {
  governor = kinds.governing(pasted, kind) else return false
  match entry {
    :own_origin | :scheme(_) | :location(_) => not verdict.is_strict_dynamic(governor, kind)
    :hash(_) => (kind == :script
        and not lets_in(governor, :inline_script, :keyword(:unsafe_inline)))
      or (kind == :style and not lets_in(governor, :inline_style, :keyword(:unsafe_inline)))
    else => false
  }
}

pub spec fn is_wild(entry: Source) -> Bool {
  entry == :star or (entry is :location(place) and place.host is :any_host | :subdomains_of(_))
}

pub spec fn asks_only_what_is_called_for(judgment: Judgment, policies: [Policy]) -> Bool {
  every pair in judgment.additions {
    pair.0 < policies.size
      and is_called_for(source.read_source(pair.1.entry), pair.1.kind, policies[pair.0])
      and not is_wild(source.read_source(pair.1.entry))
  }
}

// Whether the directive has this entry, and it lets something of this kind through.
pub spec fn lets_in(directive: Directive, kind: Kind, entry: Source) -> Bool {
  meaning.lists(directive, entry) and Reading(directive, kind).is_allowed_by(entry)
}

// The directive that a kind's entries are added to.
pub spec fn name_for(kind: Kind, governor: Name) -> Name {
  match kind {
    :script => if governor == :script_src_elem { :script_src_elem } else { :script_src }
    :style => if governor == :style_src_elem { :style_src_elem } else { :style_src }
    else => kinds.fallbacks(kind)[0]
  }
}

// Whether that directive has this entry from the kind's governor.
pub spec fn inherits(kind: Kind, governor: Directive, entry: Source) -> Bool {
  drops_keywords = kind == :style
    and governor.name == :default_src
    and meaning.lists(governor, :keyword(:strict_dynamic))
  meaning.lists(governor, entry) and match entry {
    :star | :own_origin | :scheme(_) | :location(_) => true
    :nothing => false
    :keyword(:strict_dynamic | :unsafe_inline) if drops_keywords => false
    else => kind is :script | :style or name_for(kind, governor.name) == governor.name
  }
}

pub spec fn is_change_to(change: Change, pasted: Policy) -> Bool {
  governor = kinds.governing(pasted, change.kind) else return false
  change.kind.has_address
    and change.kind != :ancestor
    and change.directive.name == name_for(change.kind, governor.name)
    and not change.directive.is_garbled
    and change.added.size > 0
    and every entry: Source {
      meaning.lists(change.directive, entry)
        == (inherits(change.kind, governor, entry)
          or any added in change.added { added.source == entry })
    }
}

// Each change's directive is in force, and so is every other that was.
pub spec fn has_just_changes(mended: Policy, changes: [Change], pasted: Policy) -> Bool {
  has_each = every change in changes { in_force(mended, change.directive.name) == change.directive }
  has_each and mended.delivery == pasted.delivery and every name: Name {
    in_force(mended, name) == in_force(pasted, name)
      or any change in changes { change.directive.name == name }
  }
}

pub spec fn is_mend_of(mended: Mended, pasted: Policy) -> Bool {
  has_just_changes(mended.policy, mended.changes, pasted)
    and every change in mended.changes { is_change_to(change, pasted) }
}

pub spec fn adds_only_what_is_called_for(mended: Mended, pasted: Policy) -> Bool {
  every change in mended.changes {
    every entry in change.added { is_called_for(entry.source, change.kind, pasted) }
  }
}

// The addition was made, or else one that covers it was.
pub spec fn has_made(mended: Mended, addition: Addition, site: Address) -> Bool {
  any change in mended.changes {
    change.kind == addition.kind and any entry in change.added {
      marks.stands_in_for(entry.source, source.read_source(addition.entry), site)
    }
  }
}

// `mended` is the policy at `index`, with all that the ticked rows ask of it.
pub spec fn is_mend_for(
  mended: Mended,
  policies: [Policy],
  index: Int,
  ticked: [Judgment],
  site: Address,
) -> Bool {
  pasted = policies.get(index) else return false
  has_made_all = every judgment in ticked {
    every pair in judgment.additions {
      if judgment.can_tick() and pair.0 == index { has_made(mended, pair.1, site) }
    }
  }

  is_mend_of(mended, pasted)
    and if every judgment in ticked { asks_only_what_is_called_for(judgment, policies) } {
      has_made_all and adds_only_what_is_called_for(mended, pasted)
    }
}

// A wildcard on a domain or on part of one, which covers an entry for one host.
pub spec fn is_wildcard_for(wildcard: Source, entry: Source, site: Address) -> Bool {
  wildcard is :location(place)
    and place.host is :subdomains_of(ending)
    and wildcards.domain_of(ending) is not none
    and entry is :location(named)
    and named.host is :exactly(_)
    and marks.stands_in_for(wildcard, entry, site)
}

pub spec fn may_shorten(kind: Kind, uses_wildcards: Bool) -> Bool {
  uses_wildcards and kind is :image | :font | :media | :style | :frame | :connection
}

// The entry is the one that was asked for, or else a wildcard in its place.
pub spec fn is_added_for(entry: Entry, asked: Entry, site: Address, is_shortened: Bool) -> Bool {
  opaque

  entry == asked or (is_shortened and is_wildcard_for(entry.source, asked.source, site))
}

pub spec fn adds_only_what_is_ticked(
  mended: Mended,
  index: Int,
  ticked: [Judgment],
  site: Address,
  uses_wildcards: Bool,
) -> Bool {
  every change in mended.changes {
    every entry in change.added {
      any judgment in ticked {
        judgment.can_tick() and any pair in judgment.additions {
          pair.0 == index
            and pair.1.kind == change.kind
            and is_added_for(
              entry,
              policy.read_entry(pair.1.entry),
              site,
              may_shorten(change.kind, uses_wildcards),
            )
        }
      }
    }
  }
}

spec fn fallback(policy: Policy, kind: Kind, step: Size) -> Directive? {
  in_force(policy, try kinds.fallbacks(kind).get(step))
}

// A kind's governor is the first of its fallbacks that's in force, and none has more than four.
proof fn governed_by_first(policy: Policy, kind: Kind) {
  claim kinds.governing(policy, kind)
    == if fallback(policy, kind, 0) is not none {
      fallback(policy, kind, 0)
    } else if fallback(policy, kind, 1) is not none {
      fallback(policy, kind, 1)
    } else if fallback(policy, kind, 2) is not none {
      fallback(policy, kind, 2)
    } else {
      fallback(policy, kind, 3)
    }
}

// A kind keeps its directive, or else gets a change that was made from that very directive.
proof fn governed_alike(mended: Mended, pasted: Policy, kind: Kind) {
  require is_mend_of(mended, pasted)

  claim kinds.governing(mended.policy, kind) == kinds.governing(pasted, kind)
    or any change in mended.changes {
      can_reach(change.kind, kind)
        and kinds.governing(mended.policy, kind) == change.directive
        and kinds.governing(pasted, kind) == kinds.governing(pasted, change.kind)
    }

  claim every change in mended.changes {
    if change.kind == kind { kinds.governing(mended.policy, kind) == change.directive }
  }

  governed_by_first(pasted, kind)
  governed_by_first(mended.policy, kind)
  prove every change in mended.changes {
    if change.kind == kind { kinds.governing(mended.policy, kind) == change.directive }
  } by {
    cases kind
  }

  prove every change in mended.changes {
    if kinds.governing(mended.policy, kind) == change.directive {
      can_reach(change.kind, kind)
        and kinds.governing(pasted, kind) == kinds.governing(pasted, change.kind)
    }
  } by {
    governed_by_first(pasted, change.kind)
    cases kind
  }

  prove kinds.governing(mended.policy, kind) == kinds.governing(pasted, kind)
      or any change in mended.changes {
        kinds.governing(mended.policy, kind) == change.directive
      } by {
    cases kind
  }
}

pub spec fn is_allowed_by_addition(change: Change, request: Request) -> Bool {
  can_reach(change.kind, request.kind) and any entry in change.added {
    meaning.matches(entry.source, request)
      or (request.kind == :script and entry.source is :hash(hash) and request.hashes.has(hash))
  }
}

proof fn change_rules_alike(change: Change, pasted: Policy, governor: Directive, request: Request) {
  require is_change_to(change, pasted) and kinds.governing(pasted, change.kind) == governor
  require every entry in change.added { is_called_for(entry.source, change.kind, pasted) }
  require can_reach(change.kind, request.kind)

  spec (before, after) =
    (verdict.judge(governor, request), verdict.judge(change.directive, request))
  claim if before.allows { after.allows }
  claim if after.allows { before.allows or is_allowed_by_addition(change, request) }
  claim if any entry in change.added { meaning.matches(entry.source, request) } { after.allows }
}

// A mended policy allows every request that it did, and no other unless an addition matches it.
pub proof fn requests_are_kept(mended: Mended, pasted: Policy, request: Request) {
  require is_mend_of(mended, pasted) and adds_only_what_is_called_for(mended, pasted)

  spec (before, after) = (verdict.ruling(pasted, request), verdict.ruling(mended.policy, request))
  claim if before.allows { after.allows }
  claim if after.allows and not before.allows {
    any change in mended.changes { is_allowed_by_addition(change, request) }
  }

  governed_alike(mended, pasted, request.kind)
  prove in_force(mended.policy, :sandbox) == in_force(pasted, :sandbox)
  if kinds.governing(pasted, request.kind) is some(governor)
      and mended.changes.first_where(
        change => can_reach(change.kind, request.kind)
          and kinds.governing(mended.policy, request.kind) == change.directive
          and kinds.governing(pasted, change.kind) == governor
      ) is some(change) {
    change_rules_alike(change, pasted, governor, request)
  }
}

proof fn change_lets_in_alike(
  change: Change,
  pasted: Policy,
  governor: Directive,
  kind: Kind,
  entry: Source,
) {
  require is_change_to(change, pasted) and kinds.governing(pasted, change.kind) == governor
  require every added in change.added { is_called_for(added.source, change.kind, pasted) }
  require can_reach(change.kind, kind) and not kind.has_address

  claim if lets_in(governor, kind, entry) { lets_in(change.directive, kind, entry) }
  claim if lets_in(change.directive, kind, entry) and not lets_in(governor, kind, entry) {
    entry is :hash(_) and any added in change.added { added.source == entry }
  }
}

// The same keywords, nonces and hashes let inline code through, and no other but an added hash.
pub proof fn code_is_kept(mended: Mended, pasted: Policy, kind: Kind, entry: Source) {
  require is_mend_of(mended, pasted) and adds_only_what_is_called_for(mended, pasted)
  require not kind.has_address

  spec before = kinds.governing(pasted, kind) is some(directive) and lets_in(directive, kind, entry)
  spec after =
    kinds.governing(mended.policy, kind) is some(directive) and lets_in(directive, kind, entry)
  claim (kinds.governing(mended.policy, kind) is none) == (kinds.governing(pasted, kind) is none)
  claim verdict.is_sandboxed(mended.policy, kind) == verdict.is_sandboxed(pasted, kind)
  claim if before { after }
  claim if after and not before {
    entry is :hash(_) and any change in mended.changes {
      can_reach(change.kind, kind) and any added in change.added { added.source == entry }
    }
  }

  governed_alike(mended, pasted, kind)
  prove in_force(mended.policy, :sandbox) == in_force(pasted, :sandbox)
  if kinds.governing(pasted, kind) is some(governor)
      and mended.changes.first_where(
        change => can_reach(change.kind, kind)
          and kinds.governing(mended.policy, kind) == change.directive
          and kinds.governing(pasted, change.kind) == governor
      ) is some(change) {
    change_lets_in_alike(change, pasted, governor, kind, entry)
  }
}

// Whatever an addition matches is then allowed, even if it was left out as covered.
pub proof fn addition_allows_its_requests(
  mended: Mended,
  pasted: Policy,
  addition: Addition,
  request: Request,
) {
  require is_mend_of(mended, pasted) and adds_only_what_is_called_for(mended, pasted)
  require has_made(mended, addition, request.site) and request.kind == addition.kind
  require meaning.matches(source.read_source(addition.entry), request)

  claim verdict.ruling(mended.policy, request).allows or verdict.sandbox_stops(pasted, request)

  governed_alike(mended, pasted, request.kind)
  prove in_force(mended.policy, :sandbox) == in_force(pasted, :sandbox)
  if kinds.governing(pasted, request.kind) is some(governor)
      and mended.changes.first_where(
        change => change.kind == request.kind and any entry in change.added {
          marks.stands_in_for(entry.source, source.read_source(addition.entry), request.site)
        }
      ) is some(change) {
    prove every entry in change.added {
      if marks.stands_in_for(entry.source, source.read_source(addition.entry), request.site) {
        meaning.matches(entry.source, request)
      }
    } by {
      marks.stand_in_matches(entry.source, source.read_source(addition.entry), request)
    }

    change_rules_alike(change, pasted, governor, request)
  }
}

// And an added hash lets its inline script or its style element through.
pub proof fn hash_allows_its_code(
  mended: Mended,
  pasted: Policy,
  addition: Addition,
  site: Address,
  kind: Kind,
) {
  spec hash = source.read_source(addition.entry)

  require is_mend_of(mended, pasted) and has_made(mended, addition, site) and hash is :hash(_)
  require (addition.kind, kind) is (:script, :inline_script) | (:style, :inline_style)

  claim kinds.governing(mended.policy, kind) is some(directive) and lets_in(directive, kind, hash)

  governed_alike(mended, pasted, addition.kind)
  governed_by_first(mended.policy, kind)
  governed_by_first(mended.policy, addition.kind)
}

// No wildcard is added unless they're turned on, and never for scripts or workers. Any two hosts
// that one matches are on the same domain.
pub proof fn wildcards_are_confined(
  mended: Mended,
  policies: [Policy],
  index: Int,
  ticked: [Judgment],
  uses_wildcards: Bool,
  change: Change,
  entry: Entry,
  first: Request,
  second: Request,
) {
  require adds_only_what_is_ticked(mended, index, ticked, first.site, uses_wildcards)
  require every judgment in ticked { asks_only_what_is_called_for(judgment, policies) }
  require mended.changes.has(change) and change.added.has(entry) and is_wild(entry.source)

  claim uses_wildcards
    and not can_reach(change.kind, :script)
    and not can_reach(change.kind, :worker)
  claim if meaning.matches(entry.source, first) and meaning.matches(entry.source, second) {
    wildcards.domain_of(first.target.host) is not none
      and wildcards.domain_of(first.target.host) == wildcards.domain_of(second.target.host)
  }

  if entry.source is :location(place) and place.host is :subdomains_of(ending) {
    if meaning.matches(entry.source, first) {
      wildcards.subdomains_share_the_domain(ending, first.target.host)
    }

    if meaning.matches(entry.source, second) {
      wildcards.subdomains_share_the_domain(ending, second.target.host)
    }
  }
}
