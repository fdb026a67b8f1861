// Suggests a change to a policy that lets a blocked request through.
import ./address { Address }
import ./kinds { Kind }
import ./meaning
import ./mend_specs
import ./names { Name }
import ./pattern
import ./policy { Directive, Entry, Policy }
import ./source { Source }
import ./trial { Hearing }
import ./upgrade { Transport }
import ./verdict { Request }

// `directive` takes the place of any that has its name, and ends with the `added` entries. There
// are two if an address needs another once it's upgraded. With `opens_frames`, it's for an object
// but goes to frames.
pub data Remedy {
  added: List<Entry>,
  directive: Directive,
  copied_from: Name?,
  opens_frames: Bool = false,
}

// How much an entry allows.
pub type Breadth = file | folder(address: Text) | host(origin: Text) | site | scheme(name: Text)

// What a remedy for a script or a worker allows, and the other kinds that it opens in its policy.
pub data Effect { breadth: Breadth, opened: List<Kind> }

// `hearings` are one policy's. This gives a remedy for each that refuses, or else none at all.
pub fn for_policy(hearings: [Hearing], transport: Transport) -> List<Remedy> {
  var remedies = List<Remedy>()
  for hearing in hearings {
    if hearing.ruling.allows { continue }
    remedies.push(for_hearing(hearing, transport) else return [])
  }

  remedies.sorted_by(remedy => remedy.directive.spelling)
}

// Returns none unless listing the address would get it past this policy and the browser.
pub fn for_hearing(hearing: Hearing, transport: Transport) -> Remedy? {
  if hearing.ruling != :not_listed or transport == :mixed_content { return none }
  var first = try suggest(try hearing.governor, hearing.request)
  first.opens_frames = hearing.way == :as_frame
  if hearing.is_report_only or transport != :blocked_before_upgrade { return first }

  // Once it's allowed as it's written, it will be upgraded and tested again.
  upgraded = upgrade.after_upgrade(hearing.request)
  if verdict.judge(first.directive, upgraded).allows { return first }
  second = try suggest(first.directive, upgraded)
  Remedy { ..first, added: first.added + second.added, directive: second.directive }
}

// Returns none if no entry could allow the request, or if none should.
fn suggest(governor: Directive, request: Request) -> Remedy? {
  claim if result is some(remedy) { verdict.judge(remedy.directive, request).allows }

  added = policy.read_entry(try entry_for(request))
  var directive = starting_point(governor, request.kind, request.site)
  directive.entries.push(added)
  if not verdict.judge(directive, request).allows { return none }
  is_borrowed = directive.name != governor.name
  Remedy { added: [added], directive, copied_from: if is_borrowed { governor.name } else { none } }
}

// The directive that an entry for `kind` is added to. A fallback is copied and not widened.
pub fn starting_point(governor: Directive, kind: Kind, site: Address) -> Directive {
  claim if kind.has_address and kinds.fallbacks(kind).has(governor.name) {
    result.name == mend_specs.name_for(kind, governor.name)
      and not result.is_garbled
      and every entry: Source {
        meaning.lists(result, entry) == mend_specs.inherits(kind, governor, entry)
      }
  }

  is_borrowed = is_fallback(governor.name, kind)
  name = if is_borrowed { own_directive(kind) } else { governor.name }

  // A new directive replaces the fallback, so it has to repeat what that allowed. A new script-src
  // or style-src takes over inline code too, and so needs the keywords as well.
  keeps_all = not is_borrowed or kind is :script | :style
  var entries = governor.entries.filter(entry => if keeps_all {
    entry.source != :nothing
  } else {
    pattern.pattern_of(entry.source, site) is not none
  })

  // 'strict-dynamic' keeps 'unsafe-inline' off in default-src, but wouldn't in style-src.
  if kind == :style and verdict.is_strict_dynamic(governor, :inline_style) {
    entries.retain(entry => entry.source is not :keyword(:strict_dynamic | :unsafe_inline))
  }

  Directive { name, spelling: name.text(), entries }
}

// Returns none for a kind that isn't code.
pub fn effect_of(remedy: Remedy, before: Policy, request: Request) -> Effect? {
  if request.kind is not :script | :worker { return none }
  [added] = remedy.added else panic("code isn't tested before its upgrade, so it needs one entry")
  after = Policy { ..before, directives: [remedy.directive] + before.directives }
  opened = Kind.all.filter(kind => {
    if kind == request.kind or not kind.has_address { return false }

    // A nonce or a hash is the script's own.
    other = Request {
      kind,
      site: request.site,
      target: request.target,
      is_redirected: request.is_redirected,
    }

    verdict.ruling(after, other).allows and not verdict.ruling(before, other).allows
  })

  Effect { breadth: breadth_of(added), opened }
}

// This is for an entry that was made from an address.
pub fn breadth_of(added: Entry) -> Breadth {
  match added.source {
    :own_origin => :site
    :location(place) if place.path is "" | "/" => :host(added.text.trim_suffix("/"))
    :location(place) => if place.path.ends_with("/") { :folder(added.text) } else { :file }
    else => :scheme(added.text.trim_suffix(":"))
  }
}

fn entry_for(request: Request) -> Text? {
  target = request.target
  if target.origin() == request.site.origin() { return "'self'" }

  // Allowing data: for code would let anyone who can inject a tag run whatever they like.
  if target.scheme == "data" and request.kind is :script | :worker | :object { return none }
  if request.kind == :script and not request.is_redirected {
    target.text()
  } else {
    target.origin()
  }
}

table own_directive(kind: Kind) -> Name {
  :script => :script_src
  :style  => :style_src
  else    => kinds.fallbacks(kind)[0]
}

fn is_fallback(name: Name, kind: Kind) -> Bool {
  not kinds.consulted(kind, own_directive(kind)).has(name)
}
