// Makes the additions for the ticked violations, all at once and each to its policy as pasted.
import ./address { Address }
import ./kinds { Kind }
import ./merge
import ./names { Name }
import ./policy { Directive, Entry, Policy }
import ./remedy
import ./tidy
import ./triage { Addition, Judgment }

// The directive that `kind` gets: what's `kept` of its governor, and then what's `added`.
pub data Change { kind: Kind, kept: Directive, added: List<Entry>, copied_from: Name? }

// With no changes, `policy` is the one that was pasted.
pub data Mended { policy: Policy, changes: List<Change> }

pub fn Change.directive(self) -> Directive {
  Directive { ..@kept, entries: @kept.entries + @added }
}

pub fn mend_all(policies: [Policy], ticked: [Judgment], site: Address) -> List<Mended> {
  var wanted = List.filled(policies.size, List<Addition>())
  for judgment in ticked {
    if not judgment.can_tick() { continue }
    for (index, addition) in judgment.additions { wanted[index].push(addition) }
  }

  List.filled_by(policies.size, index => mend(policies[index], wanted[index], site))
}

pub fn mend(pasted: Policy, additions: [Addition], site: Address) -> Mended {
  changes = Kind.all.filter_map(kind => {
    texts = additions.filter(addition => addition.kind == kind).map(addition => addition.entry)
    change_for(pasted, kind, merge.merged(texts, site), site)
  })

  Mended { policy: with_directives(pasted, changes.map(change => change.directive())), changes }
}

fn change_for(pasted: Policy, kind: Kind, added: [Entry], site: Address) -> Change? {
  if added.is_empty() { return none }
  governor = pasted.directives[try kinds.governor(pasted, kind)]
  start = remedy.starting_point(governor, kind, site)
  if start.name == governor.name {
    Change {
      kind,
      kept: Directive { ..governor, entries: start.entries },
      added,
      copied_from: none,
    }
  } else {
    Change { kind, kept: start, added, copied_from: governor.name }
  }
}

// Each of these replaces the one by its name that's in force, or else comes first. There it's
// ahead of any ignored one, which would make it a repeat.
fn with_directives(pasted: Policy, changed: [Directive]) -> Policy {
  new = changed.filter(each => pasted.find(each.name) is none).sorted_by(each => each.spelling)
  rest = List.filled_by(pasted.directives.size, index => {
    changed.first_where(each => pasted.find(each.name) == index) else pasted.directives[index]
  })

  Policy { ..pasted, directives: new + rest }
}

// The name of a new directive is marked, and so are the added entries. What it repeats isn't.
pub type Mark = plain | new_name | added
pub data Piece { text: Text, mark: Mark = :plain }

// The policy in its header or its tag, in pieces.
pub fn Mended.marked(self) -> List<Piece> {
  var pieces = List<Piece>()
  for index, directive in @policy.directives {
    if index > 0 { pieces.push(Piece { text: "; " }) }
    if @changes.first_where(each => @policy.find(each.kept.name) == index) is some(change) {
      pieces.append(change.marked())
    } else {
      pieces.push(Piece { text: directive.text() })
    }
  }

  for edit piece in pieces { piece.text = tidy.escaped(piece.text, @policy.delivery) }

  (before, after) = tidy.wrapping(@policy.text(), @policy.delivery)
  [Piece { text: before }] + pieces + [Piece { text: after }]
}

fn Change.marked(self) -> List<Piece> {
  [
    Piece { text: @kept.spelling, mark: if @copied_from is none { :plain } else { :new_name } },
    Piece { text: " " + @kept.entries.map(entry => "{entry.text} ").join("") },
    Piece { text: @added.map(entry => entry.text).join(" "), mark: :added },
  ]
}

pub fn Mended.text_to_copy(self) -> Text { tidy.delivered(@policy.text(), @policy.delivery) }
