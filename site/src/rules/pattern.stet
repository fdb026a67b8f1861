// The addresses that an entry stands for. Every sort of entry becomes the same four tests, so there
// is one way to match an address, and one way to tell that an entry is redundant.
import ./address { Address }
import ./source { HostRule, Location, PortRule, Source }

// An empty path stands for any path.
pub data Pattern {
  schemes: List<Text>,
  host: HostRule = :any_host,
  port: PortRule = :any_port,
  path: Text = "",
}

pub table Part | label: Str {
  scheme       | "Scheme"
  host         | "Host"
  port         | "Port"
  path         | "Path"
}

// Returns none for an entry that isn't about addresses, such as a nonce.
pub fn pattern_of(entry: Source, site: Address) -> Pattern? {
  claim if entry is :location(location) { result is some(found) and found.host == location.host }

  match entry {
    :star => Pattern { schemes: ["http", "https", "ws", "wss"] }
    :scheme(scheme) => Pattern { schemes: with_secure_twin(scheme) }
    :own_origin => own_origin(site)
    :location(location) => located(location, location.scheme else site.scheme)
    else => none
  }
}

fn with_secure_twin(scheme: Str) -> List<Text> {
  if address.secure_twin(scheme) is some(twin) { [scheme, twin] } else { [scheme] }
}

fn own_origin(site: Address) -> Pattern {
  Pattern {
    schemes: if site.scheme == "http" { ["http", "https", "ws", "wss"] } else { ["https", "wss"] },
    host: :exactly(site.host),
    port: if site.port is some(port) { :number(port) } else { :usual },
  }
}

// Browsers let http://a.example:80 match https://a.example:443, just as if it named no port.
// With a port such as 8080, Chromium holds an entry to its own scheme.
fn located(location: Location, scheme: Str) -> Pattern {
  names_usual_port = location.port is :number(port) and address.usual_port(scheme) == port
  can_upgrade = names_usual_port or location.port is :usual | :any_port | :number(443)
  Pattern {
    schemes: if can_upgrade { with_secure_twin(scheme) } else { [scheme] },
    host: location.host,
    port: if names_usual_port { :usual } else { location.port },
    path: location.path,
  }
}

pub fn Pattern.passes(self, part: Part, target: Address) -> Bool {
  match part {
    :scheme => @schemes.has(target.scheme)
    :host => host_matches(@host, target.host)
    :port => port_matches(@port, target)
    :path => path_matches(@path, target.path)
  }
}

pub fn Pattern.matches(self, target: Address) -> Bool {
  claim result == every part: Part { @passes(part, target) }

  @passes(:scheme, target)
    and @passes(:host, target)
    and @passes(:port, target)
    and @passes(:path, target)
}

fn host_matches(rule: HostRule, host: Str) -> Bool {
  match rule {
    :any_host => true
    :subdomains_of(domain) => host.strip_suffix(domain) is some(labels) and labels.ends_with(".")
    :exactly(name) => host == name
  }
}

fn port_matches(rule: PortRule, target: Address) -> Bool {
  match rule {
    :any_port => true
    :usual => target.port is none
    :number(port) => target.port_in_use() == port
  }
}

// A path that ends in a slash is a folder, and any other is one file.
fn path_matches(rule: Str, path: Str) -> Bool {
  rule is "" | "/" or if rule.ends_with("/") { path.starts_with(rule) } else { path == rule }
}

// Whether this matches every address that `other` does.
pub fn Pattern.covers(self, other: Pattern) -> Bool {
  host_covers(@host, other.host)
    and other.schemes.all(scheme => @schemes.has(scheme))
    and port_covers(@port, other)
    and path_matches(@path, other.path)
}

// Whether some scheme and host pass both. Ports and paths aren't compared.
pub fn Pattern.may_overlap(self, other: Pattern) -> Bool {
  (host_covers(@host, other.host) or host_covers(other.host, @host))
    and @schemes.any(scheme => other.schemes.has(scheme))
}

fn port_covers(wide: PortRule, narrow: Pattern) -> Bool {
  if wide is :number(port) and narrow.port == :usual {
    return narrow.schemes.all(scheme => address.usual_port(scheme) == port)
  }

  wide == :any_port or wide == narrow.port
}

fn host_covers(wide: HostRule, narrow: HostRule) -> Bool {
  match narrow {
    :any_host => wide == :any_host
    :subdomains_of(domain) =>
      wide == narrow or (wide is not :exactly(_) and host_matches(wide, domain))
    :exactly(name) => host_matches(wide, name)
  }
}

// *.example.com matches neither example.com nor a look-alike such as badexample.com.
pub proof fn wildcard_needs_a_subdomain(
  location: Location,
  domain: Text,
  site: Address,
  target: Address,
) {
  require location.host == :subdomains_of(domain)
  require pattern_of(:location(location), site) is some(wildcard) and wildcard.matches(target)
  claim target.host != domain
  claim target.host.ends_with(domain) and target.host[target.host.size - domain.size - 1] == '.'
}

pub proof fn covering_loses_nothing(wide: Pattern, narrow: Pattern, target: Address) {
  claim if wide.covers(narrow) and narrow.matches(target) { wide.matches(target) }
}
