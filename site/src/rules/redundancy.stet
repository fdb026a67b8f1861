// Which entries of a list could be deleted because another already allows all that they do.
import ./address { Address }
import ./pattern { Pattern }

// Whether the entry at `a` makes the one at `b` needless. Of two equal entries, the earlier stays.
fn outranks(patterns: [Pattern?], a: Size, b: Size) -> Bool {
  require a < patterns.size and b < patterns.size

  wide = patterns[a] else return false
  narrow = patterns[b] else return false
  wide.covers(narrow) and (a < b or not narrow.covers(wide))
}

// The entry that does the work of the one at `index`. That's the entry itself unless it's
// redundant. An entry that isn't about addresses is none in `patterns`.
pub fn keeper(patterns: [Pattern?], index: Size) -> Size {
  require index < patterns.size
  claim result < patterns.size
  claim result == index or outranks(patterns, result, index)
  claim every other in 0..patterns.size { not outranks(patterns, other, result) }

  var best = index
  for candidate in 0..patterns.size {
    if outranks(patterns, candidate, best) { best = candidate }
  }

  best
}

// Deleting every redundant entry at once blocks nothing that was allowed, since whatever an entry
// matches is also matched by one that stays.
pub proof fn deleting_loses_nothing(patterns: [Pattern?], index: Size, target: Address) {
  require index < patterns.size and patterns[index] is some(entry) and entry.matches(target)

  spec kept = keeper(patterns, index)
  claim keeper(patterns, kept) == kept
  claim patterns[kept] is some(stays) and stays.matches(target)
}
