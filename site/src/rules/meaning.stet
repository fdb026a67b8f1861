// What a policy means, for claims to hold the rules to. None of this runs. It mustn't call the code
// that it describes, or one slip would change both.
import ./address { Address }
import ./policy { Directive }
import ./source { HostRule, Location, Source }
import ./verdict { Request }

pub spec fn lists(directive: Directive, wanted: Source) -> Bool {
  any entry in directive.entries { entry.source == wanted }
}

pub spec fn has_listed_nonce(directive: Directive, request: Request) -> Bool {
  request.kind is :script | :style and lists(directive, :nonce(request.nonce))
}

pub spec fn has_listed_hashes(directive: Directive, request: Request) -> Bool {
  request.kind == :script
    and request.hashes.size > 0
    and every hash in request.hashes { lists(directive, :hash(hash)) }
}

pub spec fn goes_by_trust(directive: Directive, request: Request) -> Bool {
  request.kind is :script | :worker and lists(directive, :keyword(:strict_dynamic))
}

pub spec fn matches(entry: Source, request: Request) -> Bool {
  (site, target) = (request.site, request.target)
  match entry {
    :star => target.scheme is "http" | "https" | "ws" | "wss"
    :scheme(scheme) => target.scheme == scheme or is_secure_form(target.scheme, scheme)
    :own_origin => target.host == site.host
      and has_port(target, site.port)
      and (target.scheme is "https" | "wss"
        or (site.scheme == "http" and target.scheme is "http" | "ws"))
    :location(location) => names_host(location.host, target.host)
      and names_scheme_and_port(location, location.scheme else site.scheme, target)
      and (request.is_redirected or names_path(location.path, target.path))
    else => false
  }
}

// An upgrade changes only the scheme, whose usual port is then 443. An embedding page loses its
// path.
pub spec fn is_sent_for(sent: Request, typed: Request, is_upgraded: Bool) -> Bool {
  (before, after) = (typed.target, sent.target)
  loses_path = typed.kind == :ancestor and before.host != ""
  has_scheme_and_port = if is_upgraded {
    is_secure_form(after.scheme, before.scheme)
      and if before.port == 443 { after.port is none } else { after.port == before.port }
  } else {
    after.scheme == before.scheme and after.port == before.port
  }

  Request { ..sent, target: before } == typed
    and has_scheme_and_port
    and after.host == before.host
    and if loses_path { after.path == "/" } else { after.path == before.path }
}

// A browser shows any object but a picture in a frame of its own.
pub spec fn is_framed(request: Request) -> Bool {
  path = request.target.path.lower_ascii()
  request.kind == :object
    and not (path.ends_with(".png")
      or path.ends_with(".jpg")
      or path.ends_with(".jpeg")
      or path.ends_with(".gif")
      or path.ends_with(".webp"))
}

spec fn is_secure_form(secure: Str, plain: Str) -> Bool {
  (plain == "http" and secure == "https") or (plain == "ws" and secure == "wss")
}

spec fn is_usual_port(scheme: Str, port: Int) -> Bool {
  (port == 80 and scheme is "http" | "ws")
    or (port == 443 and scheme is "https" | "wss")
    or (port == 21 and scheme == "ftp")
}

spec fn has_port(target: Address, wanted: Int?) -> Bool {
  target.port == wanted
    or (target.port is none and wanted is some(port) and is_usual_port(target.scheme, port))
}

spec fn names_host(rule: HostRule, host: Str) -> Bool {
  match rule {
    :any_host => true
    :exactly(name) => host == name
    :subdomains_of(domain) => host.size > domain.size
      and host.ends_with(domain)
      and host[host.size - domain.size - 1] == '.'
  }
}

spec fn names_scheme_and_port(location: Location, scheme: Str, target: Address) -> Bool {
  is_as_secure = target.scheme == scheme or is_secure_form(target.scheme, scheme)
  match location.port {
    :any_port => is_as_secure
    :number(port) if not is_usual_port(scheme, port) =>
      has_port(target, port) and (target.scheme == scheme or (port == 443 and is_as_secure))
    else => is_as_secure and target.port is none
  }
}

spec fn names_path(rule: Str, path: Str) -> Bool {
  rule is "" | "/" or path == rule or (rule.ends_with("/") and path.starts_with(rule))
}
