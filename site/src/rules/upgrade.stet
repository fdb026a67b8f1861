// A browser may change an insecure address to a secure one before it enforces a policy.
import ./address { Address }
import ./policy { Policy }
import ./verdict { Request }

// `mixed_content` is an insecure request from a secure page, which stays insecure. A browser
// refuses one whatever the policy says.
pub type Transport =
  | as_typed
  | upgraded_by_policy
  | upgraded_by_browser
  | blocked_before_upgrade
  | mixed_content

pub fn Transport.is_upgraded(self) -> Bool { self is :upgraded_by_policy | :upgraded_by_browser }

pub fn transport(policies: [Policy], request: Request) -> Transport {
  // Nothing is upgraded unless a policy asks for it, or it's a secure page's image or media.
  claim if result == :upgraded_by_policy {
    any policy in policies {
      policy.find(:upgrade_insecure_requests) is not none and not policy.delivery.is_report_only
    }
  }

  claim if result == :upgraded_by_browser {
    request.site.scheme == "https" and request.kind is :image | :media
  }

  planned = planned_transport(policies, request)
  is_stopped =
    planned.is_upgraded() and is_tested_first(request) and not verdict.is_allowed(policies, request)
  if is_stopped { :blocked_before_upgrade } else { planned }
}

// Chromium enforces the policies on these before it upgrades them, and again afterward. A redirect
// has already been upgraded by the time that it's tested.
fn is_tested_first(request: Request) -> Bool {
  if request.is_redirected { return false }
  request.kind is :media | :object or (request.kind == :connection and not is_socket(request))
}

fn is_socket(request: Request) -> Bool { request.target.scheme is "ws" | "wss" }

fn planned_transport(policies: [Policy], request: Request) -> Transport {
  target = request.target
  is_insecure =
    address.secure_twin(target.scheme) is not none and not address.is_loopback(target.host)
  if not is_insecure or request.kind is :base | :ancestor { return :as_typed }
  if request.kind == :object and is_tested_first(request) and request.site.scheme == "https" {
    return :mixed_content
  }

  if policies.any(policy => policy.find(:upgrade_insecure_requests) is not none) {
    return :upgraded_by_policy
  }

  if request.site.scheme != "https" or request.kind == :form { return :as_typed }
  if request.kind is :image | :media and not address.is_ip(target.host) {
    :upgraded_by_browser
  } else {
    :mixed_content
  }
}

// The request that a report-only policy sees. That's before any upgrade, except for a form or a
// WebSocket.
pub fn as_reported(policies: [Policy], request: Request) -> Request {
  if request.kind == :form or is_socket(request) {
    as_sent(policies, request)
  } else {
    before_upgrade(request)
  }
}

// The request that the policies are enforced on.
pub fn as_sent(policies: [Policy], request: Request) -> Request {
  if transport(policies, request).is_upgraded() {
    after_upgrade(request)
  } else {
    before_upgrade(request)
  }
}

fn before_upgrade(take request: Request) -> Request {
  // A framed page is only told the origin of the page round it.
  if request.kind == :ancestor and not request.target.host.is_empty() { request.target.path = "/" }
  request
}

pub fn after_upgrade(request: Request) -> Request {
  Request { ..request, target: secured(request.target) }
}

fn secured(target: Address) -> Address {
  scheme = address.secure_twin(target.scheme) else return target
  Address {
    ..target,
    scheme,
    port: if target.port == address.usual_port(scheme) { none } else { target.port },
  }
}
