// What a report or a console message says was refused. Anyone can forge one, so none of its text is
// kept but an address or a hash that has been read.
import ./address { Address }
import ./kinds { Kind }
import ./source

// Code has no `target`, and may have a `hash`, which is written as an entry.
pub data Violation { kind: Kind, target: Address? = none, hash: Text? = none }
  where kind.has_address == (target is not none)
    and (hash is none or (hash is some(entry) and source.read_source(entry) is :hash(_)))

// Why some of a paste is no violation that a row can show.
pub type Skip = unreadable | other_site | extension | ancestor | unclear_kind | unclear_address

// Violations share a row if this is the same.
pub fn Violation.id(self) -> Text { "{@kind.name} {@target?.text() else @hash else ""}" }

// A report gives only the scheme of an address that isn't on the web, and no colon.
pub fn at_address(kind: Kind, written: Str, site: Address) -> Violation {
  require kind.has_address

  (first, rest) = written.cut(':')
  scheme = first.lower_ascii()
  is_extension = scheme.ends_with("-extension")
    or (scheme == "blob" and (rest else "").cut(':').0.ends_with("-extension"))
  if is_extension { fail Skip.extension }
  if scheme is "data" | "blob" { return Violation { kind, target: Address { scheme } } }
  Violation { kind, target: web_address(written, site) else fail Skip.unclear_address }
}

// Without a host, an address's origin would be an entry for its whole scheme.
pub fn web_address(written: Str, site: Address) -> Address? {
  (scheme, some(_)) = written.cut_text("://") else return none
  if scheme.lower_ascii() is not "http" | "https" | "ws" | "wss" { return none }
  found = address.read_resource(written.cut('#').0.cut('?').0, site) catch _ { return none }
  if found.host.is_empty() { none } else { found }
}
