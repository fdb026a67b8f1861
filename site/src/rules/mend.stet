// Makes the additions for the ticked violations, all at once and each to its policy as pasted.
import ./address { Address }
import ./kinds { Kind }
import ./marks
import ./mend_specs
import ./merge
import ./names { Name }
import ./policy { Directive, Entry, Policy }
import ./remedy
import ./source
import ./triage { Addition, Judgment }
import ./wildcards
import ./writing

// The directive that `kind` gets, which ends with the `added` entries.
pub data Change { kind: Kind, directive: Directive, added: List<Entry>, copied_from: Name? }

// With no changes, `policy` is the one that was pasted. It `opens_frames` if any addition does.
pub data Mended { policy: Policy, changes: List<Change>, opens_frames: Bool }

pub fn mend_all(
  policies: [Policy],
  ticked: [Judgment],
  site: Address,
  uses_wildcards: Bool,
) -> List<Mended> {
  claim result.size == policies.size
  claim every index, mended in result {
    mend_specs.adds_only_what_is_ticked(mended, index, ticked, site, uses_wildcards)
  }

  claim every index, mended in result {
    mend_specs.is_mend_for(mended, policies, index, ticked, site)
  }

  List.filled_by(policies.size, index => mend_one(policies, index, ticked, site, uses_wildcards))
}

fn mend_one(
  policies: [Policy],
  index: Size,
  ticked: [Judgment],
  site: Address,
  uses_wildcards: Bool,
) -> Mended {
  require index < policies.size
  claim mend_specs.is_mend_for(result, policies, index, ticked, site)
  claim mend_specs.adds_only_what_is_ticked(result, index, ticked, site, uses_wildcards)

  mend(policies[index], additions_to(index, ticked), site, uses_wildcards)
}

fn additions_to(index: Size, ticked: [Judgment]) -> List<Addition> {
  claim every addition: Addition {
    result.has(addition) == any judgment in ticked {
      judgment.can_tick() and judgment.additions.has((index, addition))
    }
  }

  var found = List<Addition>()
  for judgment in ticked {
    if not judgment.can_tick() { continue }
    for (position, addition) in judgment.additions {
      if position == index { found.push(addition) }
    }
  }

  found
}

pub fn mend(pasted: Policy, additions: [Addition], site: Address, uses_wildcards: Bool) -> Mended {
  claim mend_specs.is_mend_of(result, pasted)
  claim every change in result.changes {
    every entry in change.added {
      entry == policy.read_entry(entry.text) and any addition in additions {
        addition.kind == change.kind
          and mend_specs.is_added_for(
            entry,
            policy.read_entry(addition.entry),
            site,
            mend_specs.may_shorten(change.kind, uses_wildcards),
          )
      }
    }
  }

  claim if every addition in additions {
    mend_specs.is_called_for(source.read_source(addition.entry), addition.kind, pasted)
  } {
    mend_specs.adds_only_what_is_called_for(result, pasted)
  }

  claim every addition in additions {
    kinds.governor(pasted, addition.kind) is none or mend_specs.has_made(result, addition, site)
  }

  by_kind = each_change(pasted, additions, site, uses_wildcards)
  changes = by_kind.filter_map(change => change)
  prove every addition in additions {
    kinds.governor(pasted, addition.kind) is none
      or (by_kind[Int(addition.kind)] is some(change) and changes.has(change))
  }

  Mended { policy: with_changes(pasted, changes), changes, opens_frames: opens_frames(additions) }
}

fn opens_frames(additions: [Addition]) -> Bool { additions.any(addition => addition.opens_frames) }

// There's none for a kind that has no additions.
fn each_change(
  pasted: Policy,
  additions: [Addition],
  site: Address,
  uses_wildcards: Bool,
) -> List<Change?> {
  Kind.all.map(kind => change_for(pasted, kind, additions, site, uses_wildcards))
}

fn change_for(
  pasted: Policy,
  kind: Kind,
  additions: [Addition],
  site: Address,
  uses_wildcards: Bool,
) -> Change? {
  claim if result is some(change) {
    change.kind == kind
      and mend_specs.is_change_to(change, pasted)
      and every entry in change.added {
        entry == policy.read_entry(entry.text) and any addition in additions {
          addition.kind == kind
            and mend_specs.is_added_for(
              entry,
              policy.read_entry(addition.entry),
              site,
              mend_specs.may_shorten(kind, uses_wildcards),
            )
        }
      }
  }

  claim if result is some(change) and every addition in additions {
    mend_specs.is_called_for(source.read_source(addition.entry), addition.kind, pasted)
  } {
    every entry in change.added { mend_specs.is_called_for(entry.source, kind, pasted) }
  }

  claim every addition in additions {
    if addition.kind == kind and kinds.governor(pasted, kind) is not none {
      result is some(change) and any entry in change.added {
        marks.stands_in_for(entry.source, source.read_source(addition.entry), site)
      }
    }
  }

  added = to_add(entries_for(kind, additions), site, uses_wildcards and wildcards.suits(kind))
  if added.is_empty() { return none }
  governor = pasted.directives[try kinds.governor(pasted, kind)]
  var directive = remedy.starting_point(governor, kind, site)
  directive.entries.extend(added)
  is_new = directive.name != governor.name
  if not is_new { directive.spelling = governor.spelling }
  Change { kind, directive, added, copied_from: if is_new { governor.name } else { none } }
}

// Hosts are counted once they're merged, so one that was left out as covered doesn't count.
fn to_add(texts: [Text], site: Address, is_shortened: Bool) -> List<Entry> {
  claim every entry in result { entry == policy.read_entry(entry.text) }
  claim every entry in result {
    any text in texts {
      mend_specs.is_added_for(entry, policy.read_entry(text), site, is_shortened)
    }
  }

  claim every text in texts {
    any entry in result {
      marks.stands_in_for(entry.source, source.read_source(text), site)
    }
  }

  exact = merge.merged(texts, site)
  if not is_shortened { return exact }
  wider = wildcards.shortened(exact, site)
  spec unsorted = wider
  added = merge.without_covered(wider.sorted_by(entry => entry.text), site)
  proof marks.all_stand_in(added, unsorted, exact, site)
  added
}

fn entries_for(kind: Kind, additions: [Addition]) -> List<Text> {
  claim every text: Text {
    result.has(text)
      == any addition in additions { addition.kind == kind and addition.entry == text }
  }

  additions.filter(addition => addition.kind == kind).map(addition => addition.entry)
}

fn with_changes(pasted: Policy, changes: [Change]) -> Policy {
  proved require every change in changes { mend_specs.is_change_to(change, pasted) }
  proved require every a in changes {
    every b in changes { a.kind != b.kind or a == b }
  }

  claim mend_specs.has_just_changes(result, changes, pasted)

  // A new directive goes to the front, so the last of them has to go there first.
  in_order = changes.sorted_by(change => change.directive.spelling).reversed()
  prove every a in changes {
    every b in changes { a == b or a.directive.name != b.directive.name }
  }

  prove every change in in_order { changes.has(change) }
  prove every change in changes { in_order.has(change) }

  var mended = pasted
  for at, change in in_order {
    invariant mend_specs.has_just_changes(mended, in_order[..at], pasted)

    prove every earlier in in_order[..at] {
      earlier == change or earlier.directive.name != change.directive.name
    }

    put_in_force(edit mended, change.directive)
  }

  mended
}

// It replaces the one by its name that's in force, or else comes first. There it's ahead of any
// ignored one, which would make it a repeat.
fn put_in_force(edit mended: Policy, directive: Directive) {
  proved require directive.name.role == :sources
    and directive.name != :frame_ancestors
    and not directive.is_garbled
  proved require not (mended.delivery.is_meta_tag and mended.delivery.is_report_only)
  claim mended.delivery == old mended.delivery
  claim mend_specs.in_force(mended, directive.name) == directive
  claim every name: Name {
    name == directive.name
      or mend_specs.in_force(mended, name) == mend_specs.in_force(old mended, name)
  }

  if mended.find(directive.name) is some(index) {
    mended.directives[index] = directive
  } else {
    mended.directives.insert(0, directive)
  }
}

proof fn order_adds_alike(first: [Text], second: [Text], site: Address, is_shortened: Bool) {
  require every text: Text { first.has(text) == second.has(text) }
  claim if to_add(first, site, is_shortened) returns one
      and to_add(second, site, is_shortened) returns other {
    identical(one, other)
  }

  merge.order_does_not_matter(first, second, site)
}

// The same additions give the same mended policy, in any order and with any repeats.
pub proof fn order_does_not_matter(
  pasted: Policy,
  first: [Addition],
  second: [Addition],
  site: Address,
  uses_wildcards: Bool,
) {
  require every addition: Addition { first.has(addition) == second.has(addition) }
  claim if mend(pasted, first, site, uses_wildcards) returns one
      and mend(pasted, second, site, uses_wildcards) returns other {
    one == other
  }

  prove opens_frames(first) == opens_frames(second)
  prove every kind: Kind {
    if change_for(pasted, kind, first, site, uses_wildcards) returns one
        and change_for(pasted, kind, second, site, uses_wildcards) returns other {
      identical(one, other)
    }
  } by {
    if entries_for(kind, first) returns one and entries_for(kind, second) returns other {
      order_adds_alike(one, other, site, uses_wildcards and wildcards.suits(kind))
    }
  }
}

// The name of a new directive is marked, and so are the added entries. What it repeats isn't.
pub type Mark = plain | new_name | added
pub data MarkedText { text: Text, mark: Mark = :plain }

// The policy in its header or its tag, in parts.
pub fn Mended.marked(self) -> List<MarkedText> {
  var parts = List<MarkedText>()
  for index, directive in @policy.directives {
    if index > 0 { parts.push(MarkedText { text: "; " }) }
    if @changes.first_where(each => @policy.find(each.directive.name) == index) is some(change) {
      parts.append(change.marked())
    } else {
      parts.push(MarkedText { text: directive.text() })
    }
  }

  for edit part in parts { part.text = writing.escaped(part.text, @policy.delivery) }

  (before, after) = writing.wrapping(@policy.text(), @policy.delivery)
  [MarkedText { text: before }] + parts + [MarkedText { text: after }]
}

fn Change.marked(self) -> List<MarkedText> {
  kept = @directive.entries[..@directive.entries.size - @added.size]
  [
    MarkedText {
      text: @directive.spelling,
      mark: if @copied_from is none { :plain } else { :new_name },
    },
    MarkedText { text: " " + kept.map(entry => "{entry.text} ").join("") },
    MarkedText { text: @added.map(entry => entry.text).join(" "), mark: :added },
  ]
}

pub fn Mended.text_to_copy(self) -> Text { writing.delivered(@policy.text(), @policy.delivery) }
