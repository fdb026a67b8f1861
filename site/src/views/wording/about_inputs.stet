// The sentences about a typed address, and about what was found in the policy box.
import ../../rules/address { AddressError }
import ../../rules/policy { Policy }
import ../../rules/warnings { Warning }

pub const variable_advice =
  "This page doesn't follow variables. Paste its value, or the response's headers."

pub table warning(reason: Warning) -> Text {
  :variable          => "Another policy is in a variable, and these answers leave it out. {variable_advice}"
  :override          => "A later `Header set`, `edit` or `unset` in the config may replace or change a policy, so the server may send something else. Paste the response's headers to be sure."
  :ignored_tag       => "A browser ignores a policy's `<meta>` tag in this page, so it was skipped. It has to be in the `<head>`, above any element such as `<img>` or `<div>`, and outside `<noscript>` and `<template>`."
  :nonce_placeholder => "A nonce looks like a placeholder, so the server may send something else. A real nonce would turn `'unsafe-inline'` off, and one that's sent like this doesn't work. Paste the response's headers to be sure."
}

pub table address_error(error: AddressError) -> Str {
  :blank          => "Type an address, such as `https://shop.example`."
  :malformed      => "That isn't a web address. Check its host and its port."
  :non_ascii_host => "Write the host in its `xn--` form, as a policy has to."
  :wildcard_host  => "Type a real address, with no `*` in its host."
  :not_a_site     => "A site's address begins with `https://` or `http://`."
}

pub fn size_of(policy: Policy) -> Text {
  count = policy.directives.size.with_noun("directive", "directives")
  if policy.delivery.is_meta_tag { "{count}, from a <meta> tag" } else { count }
}
