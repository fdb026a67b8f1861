// A browser may change an insecure address to a secure one before it enforces a policy.
import ./address { Address }
import ./policy { Policy }
import ./verdict { Request }

// `mixed_content` is an insecure request from a secure page, which stays insecure. A browser
// refuses one whatever the policy says.
pub type Transport = as_typed | upgraded_by_policy | upgraded_by_browser | mixed_content

pub fn transport(policies: [Policy], request: Request) -> Transport {
  target = request.target
  is_insecure =
    address.secure_twin(target.scheme) is not none and not address.is_loopback(target.host)
  if not is_insecure or request.kind is :base | :ancestor { return :as_typed }
  if policies.any(policy => policy.find(:upgrade_insecure_requests) is not none) {
    return :upgraded_by_policy
  }

  if request.site.scheme != "https" or request.kind == :form { return :as_typed }
  if request.kind is :image | :media and not address.is_ip(target.host) {
    :upgraded_by_browser
  } else {
    :mixed_content
  }
}

// The request that a report-only policy sees, which is before any upgrade.
pub fn as_reported(take request: Request) -> Request {
  // A framed page is only told the origin of the page round it.
  if request.kind == :ancestor and not request.target.host.is_empty() { request.target.path = "/" }
  request
}

// The request that the policies are enforced on.
pub fn as_sent(policies: [Policy], request: Request) -> Request {
  is_upgraded = transport(policies, request) is :upgraded_by_policy | :upgraded_by_browser
  if is_upgraded {
    Request { ..request, target: secured(request.target) }
  } else {
    as_reported(request)
  }
}

fn secured(target: Address) -> Address {
  scheme = address.secure_twin(target.scheme) else return target
  Address {
    ..target,
    scheme,
    port: if target.port == address.usual_port(scheme) { none } else { target.port },
  }
}
