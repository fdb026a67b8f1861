// A row for each kind of resource, saying what each policy does about it.
import ./address { Address }
import ./kinds { Kind }
import ./names { Name }
import ./pattern
import ./policy { Policy }
import ./review { Finding, Reading, Review }
import ./source { Source }
import ./verdict

// How much is let through, from the most to the least.
pub table Reach | label: Str {
  unrestricted  | "Not restricted"
  all_allowed   | "All allowed"
  any_host      | "Any host"
  listed        | "Listed sources"
  marked        | "By nonce or hash"
  trusted       | "By trusted code"
  blocked       | "All blocked"
}

// What one policy does about one kind. `ignored` has the directives that would have had a say, if a
// browser didn't ignore them.
pub data Treatment {
  governor: Name?,
  findings: List<Finding>,
  ignored: List<Review>,
  is_sandboxed: Bool,
  is_report_only: Bool,
}

// `reach` is that of the strictest policy that's enforced.
pub data Row { kind: Kind, reach: Reach, treatments: List<Treatment> }

// `reviews` has the review of each policy.
pub fn row(kind: Kind, policies: [Policy], reviews: [List<Review>], site: Address) -> Row {
  reaches = policies
    .filter(policy => not policy.delivery.is_report_only)
    .map(policy => reach(policy, kind, site))
  Row {
    kind,
    reach: reaches.max_by(each => Int(each)) else :unrestricted,
    treatments: List.filled_by(
      policies.size,
      index => treatment(kind, policies[index], reviews[index]),
    ),
  }
}

fn treatment(kind: Kind, policy: Policy, reviews: [Review]) -> Treatment {
  governing: read Review? = reviews.first_where(each => each.by_kind.has(kind))
  governor = governing?.directive.name
  consulted = kinds.consulted(kind, governor)
  Treatment {
    governor,
    findings: governing?.by_kind.get(kind) else [],
    ignored: reviews.filter(
      each => each.standing != :in_force and consulted.has(each.directive.name)
    ),
    is_sandboxed: verdict.is_sandboxed(policy, kind) or verdict.forbids_plugins(policy, kind),
    is_report_only: policy.delivery.is_report_only,
  }
}

pub fn reach(policy: Policy, kind: Kind, site: Address) -> Reach {
  if verdict.is_sandboxed(policy, kind) { return :blocked }
  index = kinds.governor(policy, kind) else {
    return if verdict.forbids_plugins(policy, kind) { :any_host } else { :unrestricted }
  }

  directive = policy.directives[index]
  reading = Reading(directive, kind)
  allowing = directive.entries.filter(entry => reading.is_allowed_by(entry.source))
  allowing.map(entry => reach_of(entry.source, site)).min_by(each => Int(each)) else :blocked
}

fn reach_of(entry: Source, site: Address) -> Reach {
  if pattern.pattern_of(entry, site) is some(found) {
    return if found.host == :any_host and found.schemes.any(scheme => scheme is "https" | "wss") {
      :any_host
    } else {
      :listed
    }
  }

  match entry {
    :keyword(:unsafe_inline | :unsafe_eval) => :all_allowed
    :nonce(_) | :hash(_) => :marked
    else => :trusted
  }
}
