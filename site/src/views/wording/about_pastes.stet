// The sentences about what was found in the policy box.
import ../../rules/warnings { Warning }

pub const variable_advice =
  "This page doesn't follow variables. Paste its value, or the response's headers."

pub table warning(reason: Warning) -> Text {
  :variable          => "Another policy is in a variable, and these answers leave it out. {variable_advice}"
  :override          => "A later `Header set`, `edit` or `unset` in the config may replace or change a policy, so the server may send something else. Paste the response's headers to be sure."
  :ignored_tag       => "A browser ignores a policy's `<meta>` tag in this page, so it was skipped. It has to be in the `<head>`, above any element such as `<img>` or `<div>`, and outside `<noscript>` and `<template>`."
  :nonce_placeholder => "A nonce looks like a placeholder, so the server may send something else. A real nonce would turn `'unsafe-inline'` off, and one that's sent like this doesn't work. Paste the response's headers to be sure."
}
