// What each entry of a policy does: whether it has an effect, is redundant, or is ignored.
import ./address { Address }
import ./kinds { Kind }
import ./marks
import ./names { Name }
import ./pattern { Pattern }
import ./policy { Directive, Entry, Policy, Standing }
import ./redundancy
import ./slips { Slip }
import ./source { Flaw, Source }
import ./verdict

pub type Status =
  | in_effect
  | duplicate
  | covered_by(Text)
  | invalid(Flaw)
  | none_among_others
  | meaningless_here
  | set_aside_by_nonce_or_hash
  | set_aside_by_strict_dynamic
  | superseded  // More specific directives govern all that it could apply to.

pub fn Status.is_redundant(self) -> Bool { self is :duplicate | :covered_by(_) }
pub fn Status.is_ignored(self) -> Bool { self != :in_effect and not @is_redundant() }

pub data Finding { text: Text, source: Source, status: Status = :in_effect, slip: Slip? = none }

pub fn Finding.is_notable(self) -> Bool { @status != :in_effect or @slip is not none }

// `findings` has one for each entry. `by_kind` has the kinds that the directive governs, each with
// the entries that concern it, since an entry of default-src can count for images and not scripts.
pub data Review {
  directive: Directive,
  standing: Standing,
  findings: List<Finding>,
  by_kind: Map<Kind, List<Finding>> = Map(),
}

// Gives a review for each directive.
pub fn review_policy(policy: Policy, site: Address) -> List<Review> {
  claim marks.are_reviews_of(result, policy, site)

  List.filled_by(policy.directives.size, index => review_directive(policy, index, site))
}

fn review_directive(policy: Policy, index: Size, site: Address) -> Review {
  require index < policy.directives.size
  claim marks.is_review_of(result, policy, index, site)

  directive = policy.directives[index]
  standing = policy.standing(index)
  if standing != :in_force or directive.name.role != :sources {
    findings = directive.entries.map(entry => Finding { text: entry.text, source: entry.source })
    return Review { directive, standing, findings }
  }

  readings = readings_of(directive)
  governed = readings.filter(reading => kinds.governor(policy, reading.kind) == index)
  prove every kind: Kind {
    if kinds.governor(policy, kind) == index { governed.has(Reading(directive, kind)) }
  }

  listed = meaningful_findings(directive.entries, directive.name, readings, site)
  findings = listed.map(finding => overall(finding, governed))
  prove marks.leaves_none_covered(findings, site)
  prove every reading in governed {
    marks.leaves_enough(findings, directive.entries, reading, site)
  } by {
    prove marks.leaves_enough(listed, directive.entries, reading, site)
  }

  by_kind = findings_by_kind(listed, governed)
  prove every kind, in_row in by_kind {
    marks.leaves_enough(in_row, directive.entries, Reading(directive, kind), site)
  } by {
    prove marks.is_row_of(in_row, listed, Reading(directive, kind))
    prove marks.leaves_enough(listed, directive.entries, Reading(directive, kind), site)
  }

  Review { directive, standing, findings, by_kind }
}

fn findings_by_kind(listed: [Finding], governed: [Reading]) -> Map<Kind, List<Finding>> {
  claim every reading in governed { result.has(reading.kind) }
  claim every kind, in_row in result {
    any reading in governed {
      reading.kind == kind and marks.is_row_of(in_row, listed, reading)
    }
  }

  var by_kind = Map<Kind, List<Finding>>()
  for reading in governed { by_kind[reading.kind] = reading.in_row(listed) }

  by_kind
}

// A reading for each kind that could fall back to this directive.
fn readings_of(directive: Directive) -> List<Reading> {
  claim every reading in result { reading == Reading(directive, reading.kind) }
  claim every kind: Kind {
    if kinds.fallbacks(kind).has(directive.name) { result.has(Reading(directive, kind)) }
  }

  concerned = Kind.all.filter(kind => kinds.fallbacks(kind).has(directive.name))
  prove every kind: Kind {
    if kinds.fallbacks(kind).has(directive.name) { concerned.has(kind) }
  }

  concerned.map(kind => Reading(directive, kind))
}

fn meaningful_findings(
  entries: [Entry],
  name: Name,
  readings: [Reading],
  site: Address,
) -> List<Finding> {
  claim marks.is_one_for_each(result, entries) and marks.leaves_none_covered(result, site)
  claim every reading in readings { marks.leaves_enough(result, entries, reading, site) }

  findings_in_list(entries, name, site).map(finding => with_meaning(finding, readings))
}

// What can be told from the list alone, whichever kind of resource it's read for.
fn findings_in_list(entries: [Entry], name: Name, site: Address) -> List<Finding> {
  claim marks.is_one_for_each(result, entries)
  claim marks.leaves_none_covered(result, site)
  claim every entry in entries {
    entry.source is :invalid(_) | :nothing or any finding in result {
      finding.status == :in_effect and marks.stands_in_for(finding.source, entry.source, site)
    }
  }

  patterns = entries.map(entry => pattern.pattern_of(entry.source, site))
  List.filled_by(entries.size, index => Finding {
    text: entries[index].text,
    source: entries[index].source,
    status: status_in_list(entries, patterns, index),
    slip: slips.likely_slip(entries[index], name),
  })
}

fn status_in_list(entries: [Entry], patterns: [Pattern?], index: Size) -> Status {
  require index < entries.size and patterns.size == entries.size

  entry = entries[index]
  if entry.source is :invalid(flaw) { return :invalid(flaw) }
  if entries[..index].any(earlier => earlier.source == entry.source) { return :duplicate }
  if entry.source == :nothing and entries.any(other => other.source != :nothing) {
    return :none_among_others
  }

  keeper = redundancy.keeper(patterns, index)
  if keeper == index { :in_effect } else { :covered_by(entries[keeper].text) }
}

fn with_meaning(finding: Finding, readings: [Reading]) -> Finding {
  claim result.text == finding.text and result.source == finding.source
  claim (result.status == :in_effect)
    == (finding.status == :in_effect and any reading in readings { reading.uses(finding.source) })

  has_meaning =
    finding.status is :invalid(_) or readings.any(reading => reading.uses(finding.source))
  if has_meaning { finding } else { Finding { ..finding, status: :meaningless_here } }
}

// Returns none for an entry that only concerns other kinds.
fn Reading.status_of(self, finding: Finding) -> Status? {
  if finding.status != :meaningless_here and not @uses(finding.source) { return none }
  @sets_aside(finding.source) else finding.status
}

fn Reading.in_row(self, listed: [Finding]) -> List<Finding> {
  claim marks.is_row_of(result, listed, self)

  listed.filter_map(finding => Finding { ..finding, status: try @status_of(finding) })
}

// Over the whole directive, an entry is only set aside if every kind sets it aside.
fn overall(finding: Finding, governed: [Reading]) -> Finding {
  claim result.text == finding.text and result.source == finding.source
  claim (result.status == :in_effect)
    == (finding.status == :in_effect and any reading in governed { reading.heeds(finding.source) })

  outcomes = governed.filter_map(reading => reading.status_of(finding))
  keeps_status = finding.status is :invalid(_) | :meaningless_here or outcomes.has(finding.status)
  if keeps_status {
    finding
  } else {
    Finding { ..finding, status: outcomes.first() else :superseded }
  }
}

// How a browser reads one directive for one kind of resource.
pub type Reading {
  kind: Kind,
  is_strict_dynamic: Bool,
  has_nonce_or_hash: Bool,
  has_unsafe_inline: Bool,
  has_unsafe_hashes: Bool,
}

pub fn Reading.new(directive: Directive, kind: Kind) -> Reading {
  Reading {
    kind,
    is_strict_dynamic: verdict.is_strict_dynamic(directive, kind),
    has_nonce_or_hash: directive.entries.any(entry => entry.source is :nonce(_) | :hash(_)),
    has_unsafe_inline: directive.has(:keyword(:unsafe_inline)),
    has_unsafe_hashes: directive.has(:keyword(:unsafe_hashes)),
  }
}

// Whether the entry has a say for this kind.
pub spec fn Reading.heeds(self, entry: Source) -> Bool {
  opaque

  @uses(entry) and @sets_aside(entry) is none
}

// Whether the entry lets something of this kind through.
pub fn Reading.is_allowed_by(self, entry: Source) -> Bool {
  @could_allow(entry) and @sets_aside(entry) is none
}

fn Reading.could_allow(self, entry: Source) -> Bool {
  is_attribute = @kind is :event_handler | :style_attribute
  is_element = @kind is :inline_script | :inline_style
  match entry {
    :star | :own_origin | :scheme(_) | :location(_) => @kind.has_address
    :nonce(_) => is_element or @kind is :script | :style
    :hash(_) => is_element or @kind == :script or (is_attribute and @has_unsafe_hashes)
    :keyword(:unsafe_inline) => is_element or is_attribute
    :keyword(:unsafe_eval | :trusted_types_eval) => @kind == :eval
    :keyword(:strict_dynamic) => @kind is :script | :worker | :inline_script
    else => false
  }
}

// An entry can matter without allowing anything, as a nonce does by turning 'unsafe-inline' off.
fn Reading.uses(self, entry: Source) -> Bool {
  @could_allow(entry) or match entry {
    :nonce(_) | :hash(_) => @has_unsafe_inline and @could_allow(:keyword(:unsafe_inline))
    :keyword(:strict_dynamic) => @has_unsafe_inline and @is_strict_dynamic
    :keyword(:unsafe_hashes) => @kind is :event_handler | :style_attribute | :inline_script
    :keyword(:wasm_unsafe_eval) => @kind == :eval
    :keyword(:inline_speculation_rules) => @kind == :inline_script
    :keyword(:report_sample) => not @kind.has_address
    :keyword(:report_sha256 | :report_sha384 | :report_sha512) => @kind == :script
    :invalid(:needless_quotes | :misplaced_wildcard | :bad_port | :bad_host) => @kind.has_address
    :invalid(_) | :nothing => true
    else => false
  }
}

fn Reading.sets_aside(self, entry: Source) -> Status? {
  if not @could_allow(entry) { return none }
  match entry {
    :keyword(:unsafe_inline) if @has_nonce_or_hash => :set_aside_by_nonce_or_hash
    :keyword(:unsafe_inline) | :star | :own_origin | :scheme(_) | :location(_)
      if @is_strict_dynamic => :set_aside_by_strict_dynamic
    else => none
  }
}
