import ../helpers { found_in }
import ../paste { Paste, read_paste }
import ../policy
import ../warnings { Warning }
import ./responses { some_policies }

test "a server's config gives up its policy, unless that's commented out" {
  expect found_in(`add_header Content-Security-Policy "img-src 'self';" always;`)
    == ["img-src 'self'"]
  expect found_in("Header set Content-Security-Policy \"\\\n img-src a; \\\n\n font-src b\"")
    == ["img-src a; font-src b"]
  expect found_in(`"Content-Security-Policy": "img-src a",`) == ["img-src a"]
  expect found_in(`header("Content-Security-Policy: img-src a");`) == ["img-src a"]
  expect found_in(`# add_header Content-Security-Policy "img-src a";`) == []
}

test "an nginx config that's lined up gives its policy" {
  expect found_in("expires     30d;\nadd_header  Content-Security-Policy \"img-src a\";")
    == ["img-src a"]
}

test "a config's value may be in single quotes, or in none" {
  below = "\nproxy_set_header Authorization \"Basic SECRET\";"
  expect found_in("add_header Content-Security-Policy 'default-src https:' always;{below}")
    == ["default-src https:"]
  expect found_in("add_header Content-Security-Policy upgrade-insecure-requests;{below}")
    == ["upgrade-insecure-requests"]
}

test "YAML's doubled quotes don't end a value" {
  expect found_in("'Content-Security-Policy': 'img-src ''self''; font-src ''none'''")
    == ["img-src 'self'; font-src 'none'"]
}

test "a block of Caddy's isn't taken for headers with one space" {
  text = "header \{\n X-Frame-Options DENY\n Content-Security-Policy \"img-src a;\n font-src b\"\n}"
  expect found_in(text) == ["img-src a; font-src b"]
}

test "a header that goes to the server behind a proxy is no policy" {
  expect found_in(`proxy_set_header Content-Security-Policy "default-src 'self'";`) == []
}

test "a line that unsets the header gives no policy, and removes none" {
  unset = "Header unset Content-Security-Policy"
  set = `Header always set Content-Security-Policy "default-src 'self'; img-src *"`
  text = each("{unset}\n{set}", "{set}\n{unset}")
  expect found_in(text) == ["default-src 'self'; img-src *"]
  expect read_paste(text).skipped == [unset]
}

test "an edit that breaks off before the header's name gives no policy" {
  expect found_in("Header always edit \\\n  Content-Security-Policy img-src font-src") == []
}

test "the header below a variable is listed once" {
  lines: List<Text> = ["Content-Security-Policy: $csp", "X-Frame-Options: DENY"]
  expect read_paste(lines.join("\n"))
    == Paste { skipped: lines, warnings: Set.of([Warning.variable]) }
}

test "a command and the policy beside it are kept apart" {
  expect found_in("add_header Content-Security-Policy $csp;\nimg-src a") == ["img-src a"]
  expect found_in("add_header Content-Security-Policy sandbox;\nset $a b;") == ["sandbox"]
  expect found_in("img-src\nheader.example") == ["img-src header.example"]
  expect found_in("set $a b; # Don't.\nimg-src 'self'") == ["img-src 'self'"]
  expect found_in(`set $a b; add_header Content-Security-Policy "img-src a";`) == ["img-src a"]
}

const sending_lines: List<Text> = [
  `Header always set Content-Security-Policy "POLICY"`,
  `Header set Content-Security-Policy "POLICY" env=unset`,
  `add_header Content-Security-Policy "POLICY" always;`,
  "add_header Content-Security-Policy\n  \"POLICY\";",
  `proxy_hide_header X-Powered-By; add_header Content-Security-Policy "POLICY";`,
  `proxy_hide_header Content-Security-Policy; add_header Content-Security-Policy "POLICY";`,
  `add_header Content-Security-Policy ""; add_header Content-Security-Policy "POLICY";`,
  `add_header Content-Security-Policy "POLICY"; # add_header Content-Security-Policy "sandbox";`,
  `header("Content-Security-Policy: POLICY");`,
  "add_header Content-Security-Policy 'ESCAPED' always; # Don't edit.",
  "add_header 'Content-Security-Policy'\n  'ESCAPED';",
  "Header set Content-Security-Policy '\\\n  ESCAPED'",
  "more_set_headers 'Content-Security-Policy: ESCAPED' 'X-Key: SECRET';",
  "more_set_headers 'Content-Security-Policy: POLICY';",
  "add_header Content-Security-Policy POLICY always;",
  "add_header Content-Security-Policy POLICY; # SECRET",
  "Header set Content-Security-Policy POLICY env=page",
  "Header always set Content-Security-Policy POLICY",
  "'Content-Security-Policy': 'ESCAPED', 'X-Key': 'SECRET',",
]

const other_config_lines: List<Text> = [
  "Header unset Content-Security-Policy",
  "header always UNSET Content-Security-Policy-Report-Only",
  `Header unset "Content-Security-Policy" env=legacy`,
  "proxy_hide_header Content-Security-Policy;",
  "more_clear_headers 'Server' 'Content-Security-Policy';",
  "header -Content-Security-Policy",
  `header_remove("Content-Security-Policy");`,
  "http-response del-header Content-Security-Policy",
  `proxy_set_header Content-Security-Policy "POLICY";`,
  "proxy_set_header Content-Security-Policy \"\n  POLICY\";",
  "proxy_pass_header Content-Security-Policy;",
  `RequestHeader set Content-Security-Policy "POLICY"`,
  `Header edit Content-Security-Policy "img-src" "img-src a"`,
  `Header always edit* Content-Security-Policy "http:" "https:"`,
  `add_header X-Frame-Options DENY; # add_header Content-Security-Policy "POLICY";`,
  "RewriteEngine On",
  "expires     30d;",
  "etag\toff;",
  `location  / {`,
  `server {`,
  "X-Frame-Options DENY",
  "}",
  `set $csp "POLICY";`,
  `set $csp "${csp}; POLICY"; # Don't reorder these.`,
  "set $csp \"\n  POLICY;\n  font-src a\n\";",
  "set $csp\n  'img-src a;\n  font-src a';",
  `set $header "Content-Security-Policy: POLICY";`,
  `if ($is_admin) { set $csp "POLICY"; }`,
  `~^/admin "POLICY";`,
  "Define CSP \"POLICY;\n  font-src a\"",
  `$csp = "POLICY";`,
  `add_header X-Content-Security-Policy "POLICY";`,
  `Header set Set-Cookie "a=SECRET; sandbox"`,
  `add_header Access-Control-Expose-Headers "ETag, Content-Security-Policy, Location";`,
]

const variable_lines: List<Text> = [
  "add_header Content-Security-Policy $csp; # See img-src above.",
  "add_header Content-Security-Policy-Report-Only $csp always;",
  `add_header Content-Security-Policy "$default_src" always;`,
  "add_header 'Content-Security-Policy' '$csp';",
  `add_header Content-Security-Policy "${base}; ${more}$rest";`,
  "add_header Content-Security-Policy\n  $csp always;",
  "add_header Content-Security-Policy \"\n  $base;\n  $more\";",
  "more_set_headers 'Content-Security-Policy: $csp';",
  `Header set Content-Security-Policy "%{CSP}e"`,
  `Header set Content-Security-Policy ${CSP} env=page`,
  `header Content-Security-Policy {$CSP}`,
]

type Statement = sends | sends_variable | other

test "a config gives just the policies that it writes out, and the rest is skipped" (
  statements: List<(Statement, u8, u8)>,
) {
  var lines = List<Text>(), expected = Paste {}, has_apache_policy = false
  var comments = List<Text>()
  for (statement, line_pick, policy_pick) in statements {
    choices = match statement {
      :sends => sending_lines
      :sends_variable => variable_lines
      :other => other_config_lines
    }

    written = some_policies[policy_pick % some_policies.size]
    escaped = written.replace("'", `\'`)
    text = choices[line_pick % choices.size].replace("POLICY", written).replace("ESCAPED", escaped)
    lines.push(text)
    is_apache = text.starts_with("Header ") and not text.contains("Set-Cookie")
    if is_apache and has_apache_policy { expected.warnings.add(:override) }
    if is_apache and statement == :sends { has_apache_policy = true }
    if statement == :sends_variable { expected.warnings.add(:variable) }
    if statement == :sends {
      expected.policies.push(policy.read_policy(written))
      unset = "proxy_hide_header Content-Security-Policy;"
      if text.starts_with(unset) { expected.skipped.push(unset) }
      if text.cut_text("; # add_header").1 is some(rest) { comments.push("# add_header{rest}") }
    } else {
      for line in text.lines() { expected.skipped.push(line.trim()) }
    }
  }

  expected.skipped.append(comments)
  expect read_paste(lines.join("\n")) == expected
}

type Verb = set | edit_first | edit_all | unset | add | append | merge | setifempty

data ApacheLine {
  verb: Verb,
  is_report_only: Bool,
  is_always: Bool,
  is_wrapped: Bool,
  is_quoted: Bool,
}

test "Apache's set, edit or unset is noticed just when that header already has a policy" (
  written: List<ApacheLine>,
) {
  lines = written.map(line => {
    name = if line.is_report_only {
      "content-security-policy-report-only"
    } else {
      "Content-Security-Policy"
    }

    (verb, value) = match line.verb {
      :edit_first => ("edit", " a b")
      :edit_all => ("EDIT*", " a b")
      :unset => ("unset", "")
      else => (line.verb.name, ` "img-src a"`)
    }

    condition = if line.is_always { " always" } else { "" }
    gap = if line.is_wrapped { " \\\n  " } else { "\t" }
    quote = if line.is_quoted { "\"" } else { "" }
    "  Header{condition} {verb}{gap}{quote}{name}{quote}{value}"
  })

  gives_policy = written.map(line => line.verb is not :edit_first | :edit_all | :unset)
  var expected = false
  for later, line in written {
    if line.verb is not :set | :edit_first | :edit_all | :unset { continue }
    for earlier in 0..later {
      if gives_policy[earlier] and written[earlier].is_report_only == line.is_report_only {
        expected = true
      }
    }
  }

  pasted = read_paste("<IfModule mod_headers.c>\n{lines.join("\n")}\n</IfModule>")
  expect pasted.warnings.has(:override) == expected
  expect pasted.policies.size == gives_policy.count(it => it)
}
