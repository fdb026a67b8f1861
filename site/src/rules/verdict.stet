// Whether policies allow a request, and why.
import ./address { Address }
import ./kinds { Kind }
import ./meaning
import ./pattern { Pattern }
import ./policy { Directive, Entry, Policy }
import ./source { Location }

pub data Request {
  kind: Kind,
  site: Address,
  target: Address,
  nonce: Text = "",
  hashes: List<Text> = [],  // These come from the tag's integrity attribute.
  is_added_by_script: Bool = false,
  is_redirected: Bool = false,
} where kind.has_address

// What one policy says about a request.
pub table Ruling | allows: Bool {
  unrestricted   | true
  listed         | true
  by_nonce       | true
  by_hash        | true
  by_trust       | true
  not_listed     | false
  needs_trust    | false
  sandboxed      | false
}

const picture_endings: List<Text> = [".png", ".jpg", ".jpeg", ".gif", ".webp"]

// An object has to be allowed as this frame too, unless it's a picture.
pub fn as_frame(request: Request) -> Request? {
  claim (result is not none) == meaning.is_framed(request)
  claim if result is some(frame) { frame == Request { ..request, kind: :frame } }

  if request.kind != :object { return none }
  path = request.target.path.lower_ascii()
  if picture_endings.any(ending => path.ends_with(ending)) { return none }
  Request { ..request, kind: :frame }
}

// A report-only policy never blocks anything, so it has no say here.
pub fn is_allowed(policies: [Policy], request: Request) -> Bool {
  claim result == every policy in policies {
    policy.delivery.is_report_only or ruling(policy, request).allows
  }

  blockers(policies, request).is_empty()
}

// The positions of the policies that block the request.
pub fn blockers(policies: [Policy], request: Request) -> List<Size> {
  claim every index in result { index < policies.size }
  claim every index, policy in policies { result.has(index) == blocks(policy, request) }

  var found = List<Size>()
  for index, policy in policies {
    if blocks(policy, request) { found.push(index) }
  }

  found
}

fn blocks(policy: Policy, request: Request) -> Bool {
  not policy.delivery.is_report_only and not ruling(policy, request).allows
}

pub fn ruling(policy: Policy, request: Request) -> Ruling {
  // A policy only stands aside when none of the kind's directives is in force.
  claim (result == :sandboxed) == sandbox_stops(policy, request)
  claim (result == :unrestricted)
    == (result != :sandboxed and kinds.governor(policy, request.kind) is none)

  if sandbox_stops(policy, request) { return :sandboxed }
  index = kinds.governor(policy, request.kind) else return :unrestricted
  judge(policy.directives[index], request)
}

pub fn judge(directive: Directive, request: Request) -> Ruling {
  // An empty list, or one that only says 'none', lets nothing through.
  claim if every entry in directive.entries { entry.source == :nothing } { not result.allows }

  // A matching entry allows a request. Nothing else does, but a nonce, a hash or 'strict-dynamic'.
  spec has_nonce = meaning.has_listed_nonce(directive, request)
  spec is_marked = has_nonce or meaning.has_listed_hashes(directive, request)
  spec goes_by_trust = meaning.goes_by_trust(directive, request)
  spec is_trusted = request.is_added_by_script or request.kind == :worker
  spec is_listed = any entry in directive.entries { meaning.matches(entry.source, request) }
  claim result.allows == (is_marked or if goes_by_trust { is_trusted } else { is_listed })

  // The reason that's given is the true one.
  claim (result == :by_nonce) == has_nonce
  claim (result == :by_hash) == (is_marked and not has_nonce)
  claim (result is :by_trust | :needs_trust) == (goes_by_trust and not is_marked)
  claim (result is :listed | :not_listed) == not (goes_by_trust or is_marked)

  if request.kind is :script | :style and directive.has(:nonce(request.nonce)) { return :by_nonce }
  if request.kind == :script and lists_all(directive, request.hashes) { return :by_hash }
  if is_strict_dynamic(directive, request.kind) {
    // Only a script can start a worker.
    return if request.is_added_by_script or request.kind == :worker {
      :by_trust
    } else {
      :needs_trust
    }
  }

  if directive.entries.any(entry => admits(entry, request)) { :listed } else { :not_listed }
}

fn lists_all(directive: Directive, hashes: [Text]) -> Bool {
  not hashes.is_empty() and hashes.all(hash => directive.has(:hash(hash)))
}

// With 'strict-dynamic', a script is trusted for how it was added and not for its address.
pub fn is_strict_dynamic(directive: Directive, kind: Kind) -> Bool {
  is_script = kind is :script | :worker | :inline_script | :event_handler

  // In default-src, Chromium lets it turn 'unsafe-inline' off for styles too.
  is_style_by_default = kind is :inline_style | :style_attribute and directive.name == :default_src
  (is_script or is_style_by_default) and directive.has(:keyword(:strict_dynamic))
}

pub fn admits(entry: Entry, request: Request) -> Bool {
  claim result == meaning.matches(entry.source, request)

  // Not even a redirect lets a wildcard match the bare domain.
  claim if entry.source is :location(place) and place.host == :subdomains_of(request.target.host) {
    not result
  }

  pattern_for(entry, request) is some(found) and found.matches(request.target)
}

// Paths aren't compared after a redirect, or a page could use its policy to learn where one led.
pub fn pattern_for(entry: Entry, request: Request) -> Pattern? {
  found = try pattern.pattern_of(entry.source, request.site)
  if request.is_redirected { Pattern { ..found, path: "" } } else { found }
}

// The word that a sandbox directive needs if it's to allow `kind`.
pub table sandbox_permit(kind: Kind) -> Text? {
  :script or :inline_script or :event_handler or :eval or :worker => "allow-scripts"
  :form => "allow-forms"
  else  => none
}

// Whether a sandbox blocks everything of this kind.
pub fn is_sandboxed(policy: Policy, kind: Kind) -> Bool {
  index = policy.find(:sandbox) else return false
  permit = sandbox_permit(kind) else return false
  not policy.directives[index].entries.any(entry => entry.text.equals_no_case_ascii(permit))
}

// No sandbox allows a plugin, but an object that holds a page or a picture doesn't need one.
pub fn forbids_plugins(policy: Policy, kind: Kind) -> Bool {
  kind == :object and policy.find(:sandbox) is not none
}

pub fn sandbox_stops(policy: Policy, request: Request) -> Bool {
  needs_plugin = request.target.path.lower_ascii().ends_with(".pdf")
  is_sandboxed(policy, request.kind) or (needs_plugin and forbids_plugins(policy, request.kind))
}

// Once a kind's own directive is in force, the ruling comes from that directive alone. Nothing in
// default-src is added to it.
pub proof fn specific_replaces_default(policy: Policy, request: Request, step: Size, index: Size) {
  spec chain = kinds.fallbacks(request.kind)

  require step < chain.size and policy.find(chain[step]) == index
  require every earlier in 0..step { policy.find(chain[earlier]) is none }

  claim sandbox_stops(policy, request)
    or ruling(policy, request) == judge(policy.directives[index], request)
}

// *.example.com allows every subdomain of example.com, at any depth and with any path.
pub proof fn wildcard_allows_subdomains(
  directive: Directive,
  request: Request,
  labels: Text,
  domain: Text,
) {
  require meaning.lists(directive, :location(Location { host: :subdomains_of(domain) }))
  require request.target.host == "{labels}.{domain}"
  require request.target.scheme == request.site.scheme and request.target.port is none

  claim judge(directive, request).allows or meaning.goes_by_trust(directive, request)
}

// However lax another policy is, it can't let through a request that these block.
pub proof fn more_policies_never_allow_more(policies: [Policy], all: [Policy], request: Request) {
  require every policy in policies {
    any other in all { identical(other, policy) }
  }

  claim if is_allowed(all, request) { is_allowed(policies, request) }
}
