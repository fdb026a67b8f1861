import ../helpers { found_in, meta_tag }
import ../paste { Paste, read_paste }
import ../policy
import ./responses { Form, some_policies }

test "what curl -v says about a cookie doesn't join the policy above it" {
  text = """
    < HTTP/1.0 200 OK
    < Content-Security-Policy: default-src 'self'
    * Added cookie session="SECRET" for domain shop.example, path /, expire 0
    < Set-Cookie: session=SECRET
    """
  expect found_in(text) == ["default-src 'self'"]
}

const curl_notes: List<Text> = [
  `* Added cookie session="SECRET" for domain shop.example, path /, expire 0`,
  "* TLSv1.2 (IN), TLS header, Supplemental data (23):",
  "*   Trying 192.0.2.1:443...",
  `{ [5 bytes data]`,
  `} [5 bytes data]`,
  "> GET / HTTP/2",
  "> cookie: session=SECRET; referrer=mail",
  "> Content-Security-Policy: font-src a",
]

test "curl's notes and requests change no policy, wherever they fall" (notes: List<(u8, u8)>) {
  // A terminal may drop the space from the blank line that ends a response.
  for blank in ["< ", "<"] {
    var lines: List<Text> = [
      "< HTTP/2 301", "< content-security-policy: img-src old", blank, "< HTTP/2 200",
      "< content-security-policy: img-src a", "< content-security-policy:", "< x-empty:",
      "< content-security-policy: font-src", blank,
    ]
    for (place, pick) in notes {
      lines.insert(place % (lines.size + 1), curl_notes[pick % curl_notes.size])
    }

    expect found_in(lines.join("\r\n")) == ["img-src a", "font-src"]
    expect not read_paste(lines.join("\r\n")).warnings.has(:variable)
  }
}

test "a shell's prompt ends the policy above it" {
  prompt = each(
    "$ curl -H 'Authorization: Bearer SECRET' https://api.example/",
    "ann@laptop:~/shop$ export TOKEN=SECRET",
    "ann@laptop shop % curl -u ann:SECRET https://api.example/",
  )
  expect read_paste("content-security-policy: default-src 'self'\n{prompt}")
    == Paste { policies: [policy.read_policy("default-src 'self'")], skipped: [prompt] }
}

const prompts: List<Text> = [
  "$",
  "  $",
  "ann@laptop:~/shop$",
  "ann@laptop shop %",
  "root@10.0.0.1:/etc#",
  "[a.b@web-1 ~]$",
  `CORP\ann@PC MINGW64 ~`,
]

// Most of these would mean something in a paste.
const commands: List<Text> = [
  "",
  "export TOKEN=SECRET",
  `curl -H "Authorization: Bearer SECRET" https://api.example/`,
  "curl -sI --header SECRET shop.example | grep -i content-security-policy",
  "curl -H 'Content-Security-Policy: font-src SECRET'",
  "curl \\\n  -b 'session=SECRET; referrer=mail' \\\n  shop.example",
  "echo '{meta_tag}'",
  "echo add_header Content-Security-Policy a; add_header Content-Security-Policy SECRET",
]

test "a prompt's line is skipped, and changes no policy above or below it" (
  prompt_pick: u8,
  command_pick: u8,
  policy_pick: u8,
) {
  typed = "{prompts[prompt_pick % prompts.size]} {commands[command_pick % commands.size]}"
  written = some_policies[policy_pick % some_policies.size]
  var printouts: List<Text> = [
    written,
    `add_header Content-Security-Policy "POLICY`,
    "add_header Content-Security-Policy 'POLICY",
    "add_header Content-Security-Policy",
    `set $csp "POLICY`,
  ]
  for form in Form.all {
    header = "{form.before}content-security-policy{form.between}"
    cookie = "{form.before}set-cookie{form.between}a=SECRET; sandbox"
    printouts.extend([header, "{header}POLICY", "{header}POLICY\n{cookie}"])
  }

  for printout in printouts {
    printed = printout.replace("POLICY", written)
    for text in ["{printed}\n{typed}", "{typed}\n{printed}"] {
      pasted = read_paste(text)
      expect (text, pasted.policies) == (text, read_paste(printed).policies)
      expect not pasted.warnings.has(:variable)
      expect typed.lines().all(line => pasted.skipped.has(line.trim().trim_suffix("\\")))
    }
  }
}

test "an entry with an @ in it is no prompt" {
  for entry in [
    "https://cdn.example/npm/vue@3/", "cdn.example/npm/vue@3/", "mailto:a@b.example",
    "'nonce-@Model.Nonce'", "$hosts",
  ] {
    expect read_paste("Content-Security-Policy: script-src\n{entry}")
      == Paste { policies: [policy.read_policy("script-src {entry}")] }
  }
}
