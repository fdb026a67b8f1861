// Shortens the many hosts of one domain to a wildcard.
import ./kinds { Kind }
import ./policy { Entry }
import ./source { Source }

const fewest_hosts = 3

pub fn suits(kind: Kind) -> Bool { kind is :image | :font | :media | :style | :frame | :connection }

pub fn is_wildcard(entry: Source) -> Bool { entry is :location(place) and place.host is not :exactly(_) }

// An entry that names one host.
data Named { text: Text, host: Text }

// The text of each entry, or of the wildcard that takes its place.
pub fn shortened(entries: [Entry]) -> List<Text> {
  wildcards = Map.of(by_domain(entries).flat_map(replacements), pair => pair)
  entries.map(entry => wildcards.get(entry.text) else entry.text)
}

// Each group has one scheme and one domain.
fn by_domain(entries: [Entry]) -> List<List<Named>> {
  var groups = Map<(Text?, Text), List<Named>>()
  for entry in entries {
    if entry.source is :location(place)
        and place.host is :exactly(host)
        and domain_of(host) is some(domain) {
      groups.get_or_insert((place.scheme, domain), []).push(Named { text: entry.text, host })
    }
  }

  groups.values()
}

// Each pair is an entry and its wildcard. A wildcard matches neither its own ending nor another
// port, and isn't worth adding for one entry.
fn replacements(group: [Named]) -> List<(Text, Text)> {
  hosts = Set.of(group.map(each => each.host)).keys()
  if hosts.size < fewest_hosts { return [] }
  ending = shared_ending(hosts)

  var replaced = Map<Text, List<Text>>()
  for each in group {
    if each.host == ending { continue }
    wildcard = each.text.replace_first("//{each.host}", "//*.{ending}")
    replaced.get_or_insert(wildcard, []).push(each.text)
  }

  var pairs = List<(Text, Text)>()
  for wildcard, texts in replaced {
    if texts.size > 1 { pairs.append(texts.map(text => (text, wildcard))) }
  }

  pairs
}

// The longest, in whole labels.
fn shared_ending(hosts: [Text]) -> Text {
  var shared = ".{hosts[0]}"
  for host in hosts { shared = Text(shared.common_suffix(".{host}")) }

  shared.cut('.').1 else panic("they share their domain")
}

// Returns none for an IP address, and for a host that's too short to have one, such as co.uk. A
// final dot isn't a label, or a.com. and b.com. would share the domain "com.".
pub fn domain_of(host: Str) -> Str? {
  (rest, some(last)) = host.trim_suffix(".").cut_last('.') else return none
  if last.bytes.all(c => c.is_digit()) { return none }
  second = label_start(rest)
  is_country = last.size == 2 and last.bytes.all(c => c is 'a'..='z')
  if not is_country or rest.size - second > 3 { return host[second..] }
  if second == 0 { none } else { host[label_start(rest[..second - 1])..] }
}

// Where the last label begins.
fn label_start(name: Str) -> Size { name.bytes.find_last('.').map(dot => dot + 1) else 0 }
