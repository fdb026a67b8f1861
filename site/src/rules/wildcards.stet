// Shortens the many hosts of one domain to a wildcard.
import ./address { Address }
import ./kinds { Kind }
import ./mend_specs
import ./pattern
import ./policy { Entry }
import ./source { Source }

const fewest_hosts = 3

pub fn suits(kind: Kind) -> Bool {
  kind is :image | :font | :media | :style | :frame | :connection
}

pub fn is_wildcard(entry: Source) -> Bool {
  entry is :location(place) and place.host is not :exactly(_)
}

// An entry that names one host.
data Named { text: Text, host: Text }

// Each entry, or the wildcard that takes its place.
pub fn shortened(entries: [Entry], site: Address) -> List<Entry> {
  claim result.size == entries.size
  claim every at, entry in result {
    entry == entries[at]
      or (entry == policy.read_entry(entry.text)
        and mend_specs.is_wildcard_for(entry.source, entries[at].source, site))
  }

  wildcards = Map.of(by_domain(entries).flat_map(replacements), pair => pair)
  entries.map(entry => if wildcards.get(entry.text) is some(text) {
    checked(policy.read_entry(text), entry, site)
  } else {
    entry
  })
}

// The rules that must hold rest on this check, and not on how the wildcard was found.
fn checked(wildcard: Entry, entry: Entry, site: Address) -> Entry {
  require can_replace(wildcard.source, entry.source, site)

  wildcard
}

fn can_replace(wildcard: Source, entry: Source, site: Address) -> Bool {
  claim if result { mend_specs.is_wildcard_for(wildcard, entry, site) }

  wildcard is :location(place)
    and place.host is :subdomains_of(ending)
    and domain_of(ending) is not none
    and entry is :location(named)
    and named.host is :exactly(_)
    and pattern.pattern_of(wildcard, site) is some(wide)
    and pattern.pattern_of(entry, site) is some(narrow)
    and wide.covers(narrow)
}

// Each group has one scheme and one domain.
fn by_domain(entries: [Entry]) -> List<List<Named>> {
  var groups = Map<(Text?, Text), List<Named>>()
  for entry in entries {
    if entry.source is :location(place)
        and place.host is :exactly(host)
        and domain_of(host) is some(domain) {
      groups.get_or_insert((place.scheme, domain), []).push(Named { text: entry.text, host })
    }
  }

  groups.values()
}

// Each pair is an entry and its wildcard. A wildcard matches neither its own ending nor another
// port, and isn't worth adding for one entry.
fn replacements(group: [Named]) -> List<(Text, Text)> {
  hosts = Set.of(group.map(each => each.host)).keys()
  if hosts.size < fewest_hosts { return [] }
  ending = shared_ending(hosts)

  var replaced = Map<Text, List<Text>>()
  for each in group {
    if each.host == ending { continue }
    wildcard = each.text.replace_first("//{each.host}", "//*.{ending}")
    replaced.get_or_insert(wildcard, []).push(each.text)
  }

  var pairs = List<(Text, Text)>()
  for wildcard, texts in replaced {
    if texts.size > 1 { pairs.append(texts.map(text => (text, wildcard))) }
  }

  pairs
}

// The longest, in whole labels.
fn shared_ending(hosts: [Text]) -> Text {
  var shared = ".{hosts[0]}"
  for host in hosts { shared = Text(shared.common_suffix(".{host}")) }

  shared.cut('.').1 else panic("they share their domain")
}

// Returns none for an IP address, and for a host that's too short to have one, such as co.uk. A
// final dot isn't a label, or a.com. and b.com. would share the domain "com.".
pub fn domain_of(host: Str) -> Str? {
  (rest, some(last)) = host.trim_suffix(".").cut_last('.') else return none
  if last.bytes.all(c => c.is_digit()) { return none }
  second = label_start(rest)
  is_country = last.size == 2 and last.bytes.all(c => c is 'a'..='z')
  if not is_country or rest.size - second > 3 { return host[second..] }
  if second == 0 { none } else { host[label_start(rest[..second - 1])..] }
}

// Where the last label begins.
fn label_start(name: Str) -> Size { name.bytes.find_last('.').map(dot => dot + 1) else 0 }

// Whatever is below a name that has a domain is on that domain.
pub proof fn subdomains_share_the_domain(ending: Text, host: Text) {
  require domain_of(ending) is not none
  require host.size > ending.size
    and host.ends_with(ending)
    and host[host.size - ending.size - 1] == '.'
  claim domain_of(host) == domain_of(ending)
}
