// What each entry of a policy does: whether it has an effect, is redundant, or is ignored.
import ./address { Address }
import ./kinds { Kind }
import ./pattern
import ./policy { Directive, Entry, Policy, Standing }
import ./redundancy
import ./slips { Slip }
import ./source { Flaw, Source }
import ./verdict

pub type Status =
  | in_effect
  | duplicate
  | covered_by(Text)
  | invalid(Flaw)
  | none_among_others
  | meaningless_here
  | set_aside_by_nonce_or_hash
  | set_aside_by_strict_dynamic
  | superseded  // More specific directives govern all that it could apply to.

pub fn Status.is_redundant(self) -> Bool { self is :duplicate | :covered_by(_) }
pub fn Status.is_ignored(self) -> Bool { self != :in_effect and not @is_redundant() }

pub data Finding { text: Text, status: Status = :in_effect, slip: Slip? = none }

pub fn Finding.is_notable(self) -> Bool { @status != :in_effect or @slip is not none }

// `findings` has one for each entry. `by_kind` has the kinds that the directive governs, each with
// the entries that concern it, since an entry of default-src can count for images and not scripts.
pub data Review {
  directive: Directive,
  standing: Standing,
  findings: List<Finding>,
  by_kind: Map<Kind, List<Finding>> = Map(),
}

// Gives a review for each directive.
pub fn review_policy(policy: Policy, site: Address) -> List<Review> {
  List.filled_by(policy.directives.size, index => review_directive(policy, index, site))
}

fn review_directive(policy: Policy, index: Size, site: Address) -> Review {
  directive = policy.directives[index]
  standing = policy.standing(index)
  if standing != :in_force or directive.name.role != :sources {
    return Review {
      directive,
      standing,
      findings: directive.entries.map(entry => Finding { text: entry.text }),
    }
  }

  readings = Kind.all
    .filter(kind => kinds.fallbacks(kind).has(directive.name))
    .map(kind => Reading(directive, kind))
  governed = readings.filter(reading => kinds.governor(policy, reading.kind) == index)
  var review = Review { directive, standing, findings: [] }
  for reading in governed { review.by_kind[reading.kind] = [] }

  for position, status in statuses_in_list(directive.entries, site) {
    entry = directive.entries[position]
    has_meaning = status is :invalid(_) or readings.any(reading => reading.uses(entry.source))
    review.add(entry, if has_meaning { status } else { :meaningless_here }, governed)
  }

  review
}

fn Review.add(edit self, entry: Entry, status: Status, governed: [Reading]) {
  finding = Finding { text: entry.text, status, slip: slips.likely_slip(entry) }
  var outcomes = List<Status>()
  for reading in governed {
    if status != :meaningless_here and not reading.uses(entry.source) { continue }
    outcome = reading.sets_aside(entry.source) else status
    @by_kind.get_or_insert(reading.kind, []).push(Finding { ..finding, status: outcome })
    outcomes.push(outcome)
  }

  // Over the whole directive, an entry is only set aside if every kind sets it aside.
  keeps_status = status is :invalid(_) | :meaningless_here or outcomes.has(status)
  @findings.push(Finding {
    ..finding,
    status: if keeps_status { status } else { outcomes.first() else :superseded },
  })
}

// What can be told from the list alone, whichever kind of resource it's read for.
fn statuses_in_list(entries: [Entry], site: Address) -> List<Status> {
  patterns = entries.map(entry => pattern.pattern_of(entry.source, site))
  List.filled_by(entries.size, index => {
    entry = entries[index]
    if entry.source is :invalid(flaw) { return Status.invalid(flaw) }
    if entries[..index].any(earlier => earlier.source == entry.source) { return :duplicate }
    if entry.source == :nothing and entries.any(other => other.source != :nothing) {
      return :none_among_others
    }

    keeper = redundancy.keeper(patterns, index)
    if keeper == index { :in_effect } else { :covered_by(entries[keeper].text) }
  })
}

// How a browser reads one directive for one kind of resource.
pub type Reading {
  kind: Kind,
  is_strict_dynamic: Bool,
  has_nonce_or_hash: Bool,
  has_unsafe_inline: Bool,
  has_unsafe_hashes: Bool,
}

pub fn Reading.new(directive: Directive, kind: Kind) -> Reading {
  Reading {
    kind,
    is_strict_dynamic: verdict.is_strict_dynamic(directive, kind),
    has_nonce_or_hash: directive.entries.any(entry => entry.source is :nonce(_) | :hash(_)),
    has_unsafe_inline: directive.has(:keyword(:unsafe_inline)),
    has_unsafe_hashes: directive.has(:keyword(:unsafe_hashes)),
  }
}

// Whether the entry lets something of this kind through.
pub fn Reading.is_allowed_by(self, entry: Source) -> Bool {
  @could_allow(entry) and @sets_aside(entry) is none
}

fn Reading.could_allow(self, entry: Source) -> Bool {
  is_attribute = @kind is :event_handler | :style_attribute
  is_element = @kind is :inline_script | :inline_style
  match entry {
    :star | :own_origin | :scheme(_) | :location(_) => @kind.has_address
    :nonce(_) => is_element or @kind is :script | :style
    :hash(_) => is_element or @kind == :script or (is_attribute and @has_unsafe_hashes)
    :keyword(:unsafe_inline) => is_element or is_attribute
    :keyword(:unsafe_eval | :trusted_types_eval) => @kind == :eval
    :keyword(:strict_dynamic) => @kind is :script | :worker | :inline_script
    else => false
  }
}

// An entry can matter without allowing anything, as a nonce does by turning 'unsafe-inline' off.
fn Reading.uses(self, entry: Source) -> Bool {
  @could_allow(entry) or match entry {
    :nonce(_) | :hash(_) => @has_unsafe_inline and @could_allow(:keyword(:unsafe_inline))
    :keyword(:strict_dynamic) => @has_unsafe_inline and @is_strict_dynamic
    :keyword(:unsafe_hashes) => @kind is :event_handler | :style_attribute | :inline_script
    :keyword(:wasm_unsafe_eval) => @kind == :eval
    :keyword(:inline_speculation_rules) => @kind == :inline_script
    :keyword(:report_sample) => not @kind.has_address
    :keyword(:report_sha256 | :report_sha384 | :report_sha512) => @kind == :script
    :invalid(:needless_quotes | :misplaced_wildcard | :bad_port | :bad_host) => @kind.has_address
    :invalid(_) | :nothing => true
    else => false
  }
}

fn Reading.sets_aside(self, entry: Source) -> Status? {
  if not @could_allow(entry) { return none }
  match entry {
    :keyword(:unsafe_inline) if @has_nonce_or_hash => :set_aside_by_nonce_or_hash
    :keyword(:unsafe_inline) | :star | :own_origin | :scheme(_) | :location(_)
      if @is_strict_dynamic => :set_aside_by_strict_dynamic
    else => none
  }
}
