// Merges the entries that are to be added to one directive.
import ./address { Address }
import ./marks
import ./pattern { Pattern }
import ./policy { Entry }
import ./source { HostRule, Source }
import ./wildcards

// Sorts them as plain text, and leaves out any that another covers.
pub fn merged(texts: [Text], site: Address) -> List<Entry> {
  claim every entry in result {
    texts.has(entry.text) and entry == policy.read_entry(entry.text)
  }

  claim every text in texts {
    any entry in result {
      marks.stands_in_for(entry.source, source.read_source(text), site)
    }
  }

  without_covered(in_order(texts).map(policy.read_entry), site)
}

fn in_order(texts: [Text]) -> List<Text> {
  claim every text: Text { result.has(text) == texts.has(text) }
  claim result.strictly_sorted((a, b) => a < b)

  Set.of(texts).keys().sorted()
}

// Of the entries that a suggestion can have and their wildcards, one that covers another always
// sorts before it.
pub fn without_covered(sorted: [Entry], site: Address) -> List<Entry> {
  claim every entry in result { sorted.has(entry) }
  claim every given in sorted {
    any entry in result { marks.stands_in_for(entry.source, given.source, site) }
  }

  var kept = List<Entry>(), seen = Set<Source>()

  // Thousands of entries are too many to compare in pairs, so those kept are filed by their place.
  var by_place = Map<(HostRule, Text), List<Size>>()
  for done, entry in sorted {
    invariant every each in seen {
      any other in kept { marks.stands_in_for(other.source, each, site) }
    }

    invariant every earlier in sorted[..done] { seen.has(earlier.source) }

    if not seen.add(entry.source) { continue }
    if pattern.pattern_of(entry.source, site) is some(narrow) {
      rivals = places_round(narrow).flat_map(place => by_place.get(place) else [])
      if rivals.any(at => covers(kept[at], narrow, site)) { continue }
      by_place.get_or_insert(place_of(narrow), []).push(kept.size)
    }

    kept.push(entry)
  }

  kept
}

fn covers(entry: Entry, narrow: Pattern, site: Address) -> Bool {
  pattern.pattern_of(entry.source, site) is some(wide) and wide.covers(narrow)
}

fn place_of(entry: Pattern) -> (HostRule, Text) {
  if entry.host is :subdomains_of(ending) {
    place_of_wildcards(ending)
  } else {
    (entry.host, entry.path)
  }
}

// A domain's wildcards are all filed together.
fn place_of_wildcards(host: Str) -> (HostRule, Text) {
  (:subdomains_of(wildcards.domain_of(host) else host), "")
}

// The places that an entry could have if it's to cover this one.
fn places_round(narrow: Pattern) -> List<(HostRule, Text)> {
  :exactly(host) = narrow.host else return [place_of(narrow)]
  paths_round(narrow.path).map(path => (narrow.host, path)) + [place_of_wildcards(host)]
}

// The paths that an entry could have if it's to cover this one.
fn paths_round(path: Str) -> List<Text> {
  var paths: List<Text> = [path]
  for at, byte in path.bytes {
    if byte == '/' { paths.push(path[..at + 1]) }
  }

  paths + [""]
}

pub proof fn order_does_not_matter(first: [Text], second: [Text], site: Address) {
  require every text: Text { first.has(text) == second.has(text) }
  claim if merged(first, site) returns one and merged(second, site) returns other {
    identical(one, other)
  }

  if in_order(first) returns one and in_order(second) returns other {
    same_members_sorted(one, other, (a, b) => a < b)
  }
}
