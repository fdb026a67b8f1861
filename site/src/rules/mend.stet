// Makes the additions for the ticked violations, all at once and each to its policy as pasted.
import ./address { Address }
import ./kinds { Kind }
import ./mending
import ./merge
import ./names { Name }
import ./policy { Directive, Entry, Policy }
import ./remedy
import ./tidy
import ./triage { Addition, Judgment }

// The directive that `kind` gets, which ends with the `added` entries.
pub data Change { kind: Kind, directive: Directive, added: List<Entry>, copied_from: Name? }

// With no changes, `policy` is the one that was pasted.
pub data Mended { policy: Policy, changes: List<Change> }

pub fn mend_all(policies: [Policy], ticked: [Judgment], site: Address) -> List<Mended> {
  var wanted = List.filled(policies.size, List<Addition>())
  for judgment in ticked {
    if not judgment.can_tick() { continue }
    for (index, addition) in judgment.additions { wanted[index].push(addition) }
  }

  List.filled_by(policies.size, index => mend(policies[index], wanted[index], site))
}

pub fn mend(pasted: Policy, additions: [Addition], site: Address) -> Mended {
  claim mending.is_mend_of(result, pasted)
  claim every change in result.changes {
    every entry in change.added {
      entry == policy.read_entry(entry.text) and any addition in additions {
        addition.kind == change.kind and addition.entry == entry.text
      }
    }
  }

  changes = Kind.all.filter_map(kind => change_for(pasted, kind, additions, site))
  Mended { policy: with_changes(pasted, changes), changes }
}

fn change_for(pasted: Policy, kind: Kind, additions: [Addition], site: Address) -> Change? {
  claim if result is some(change) {
    change.kind == kind and mending.is_change_to(change, pasted) and every entry in change.added {
      entry == policy.read_entry(entry.text)
        and any addition in additions { addition.kind == kind and addition.entry == entry.text }
    }
  }

  texts = additions.filter(addition => addition.kind == kind).map(addition => addition.entry)
  if texts.is_empty() { return none }
  added = merge.merged(texts, site)
  governor = pasted.directives[try kinds.governor(pasted, kind)]
  var directive = remedy.starting_point(governor, kind, site)
  directive.entries.extend(added)
  is_new = directive.name != governor.name
  if not is_new { directive.spelling = governor.spelling }
  Change { kind, directive, added, copied_from: if is_new { governor.name } else { none } }
}

fn with_changes(pasted: Policy, changes: [Change]) -> Policy {
  proved require every change in changes { mending.is_change_to(change, pasted) }
  proved require every a in changes {
    every b in changes { a.kind != b.kind or a == b }
  }

  claim mending.has_just_changes(result, changes, pasted)

  // A new directive goes to the front, so the last of them has to go there first.
  in_order = changes.sorted_by(change => change.directive.spelling).reversed()
  prove every a in changes {
    every b in changes { a == b or a.directive.name != b.directive.name }
  }

  prove every change in in_order { changes.has(change) }
  prove every change in changes { in_order.has(change) }

  var mended = pasted
  for at, change in in_order {
    invariant mending.has_just_changes(mended, in_order[..at], pasted)

    prove every earlier in in_order[..at] {
      earlier == change or earlier.directive.name != change.directive.name
    }

    put_in_force(edit mended, change.directive)
  }

  mended
}

// It replaces the one by its name that's in force, or else comes first. There it's ahead of any
// ignored one, which would make it a repeat.
fn put_in_force(edit mended: Policy, directive: Directive) {
  proved require directive.name.role == :sources
    and directive.name != :frame_ancestors
    and not directive.is_garbled
  proved require not (mended.delivery.is_meta_tag and mended.delivery.is_report_only)
  claim mended.delivery == old mended.delivery
  claim mending.in_force(mended, directive.name) == directive
  claim every name: Name {
    name == directive.name or mending.in_force(mended, name) == mending.in_force(old mended, name)
  }

  if mended.find(directive.name) is some(index) {
    mended.directives[index] = directive
  } else {
    mended.directives.insert(0, directive)
  }
}

// The name of a new directive is marked, and so are the added entries. What it repeats isn't.
pub type Mark = plain | new_name | added
pub data Piece { text: Text, mark: Mark = :plain }

// The policy in its header or its tag, in pieces.
pub fn Mended.marked(self) -> List<Piece> {
  var pieces = List<Piece>()
  for index, directive in @policy.directives {
    if index > 0 { pieces.push(Piece { text: "; " }) }
    if @changes.first_where(each => @policy.find(each.directive.name) == index) is some(change) {
      pieces.append(change.marked())
    } else {
      pieces.push(Piece { text: directive.text() })
    }
  }

  for edit piece in pieces { piece.text = tidy.escaped(piece.text, @policy.delivery) }

  (before, after) = tidy.wrapping(@policy.text(), @policy.delivery)
  [Piece { text: before }] + pieces + [Piece { text: after }]
}

fn Change.marked(self) -> List<Piece> {
  kept = @directive.entries[..@directive.entries.size - @added.size]
  [
    Piece {
      text: @directive.spelling,
      mark: if @copied_from is none { :plain } else { :new_name },
    },
    Piece { text: " " + kept.map(entry => "{entry.text} ").join("") },
    Piece { text: @added.map(entry => entry.text).join(" "), mark: :added },
  ]
}

pub fn Mended.text_to_copy(self) -> Text { tidy.delivered(@policy.text(), @policy.delivery) }
