import ../helpers { found_in }
import ../paste { read_paste }
import ../warnings { Warning }
import ./responses { JsonForm, Sent, Spread, in_json }

test "a pair of a name and a value gives its policy" {
  label = each("name", "key")
  gap = each(" ", "\n")
  is_value_first = each(false, true)
  pairs = [
    ("content-security-policy", "default-src 'self'"),
    ("set-cookie", "session=SECRET; Path=/"),
  ].map(((name, value)) => {
    members: List<Text> = ["\"{label}\": \"{name}\"", "\"value\": \"{value}\""]
    "\{{(if is_value_first { members.reversed() } else { members }).join(",{gap}")}}"
  })

  expect found_in("[{pairs.join(",{gap}")}]") == ["default-src 'self'"]
}

test "each string in a list after the header's name is a policy" {
  text = [
    `{"content-type":["text/html"],`,
    `"content-security-policy":["default-src 'self'; img-src *","img-src https://a.example"],`,
    `"set-cookie":["session=SECRET; Path=/"]`,
    "}",
  ].join("\n")
  expect found_in(text) == ["default-src 'self'; img-src *", "img-src https://a.example"]
}

test "JSON gives just the policies that it sent, whatever other headers it has" (
  headers: List<Sent>,
  spread: Spread,
) {
  expected = responses.policies_sent(headers)
  for form in JsonForm.all {
    text = in_json(headers, form, spread)
    pasted = read_paste(text)
    expect (text, pasted.policies) == (text, expected)
    expect not pasted.warnings.has(:variable)
    expect pasted.skipped.join("").count("SECRET") == text.count("SECRET")
  }
}

test "JSON that's cut short gives no policy, and all its lines are skipped" (
  headers: List<Sent>,
  spread: Spread,
  size: u16,
) {
  for form in JsonForm.all.filter(it => not it.is_part) {
    whole = in_json([Sent.policy(0, false)] + headers, form, spread)
    text = whole[..size % whole.size]
    pasted = read_paste(text)
    expect (text, pasted.policies) == (text, [])
    expect pasted.skipped.size == text.lines().count(line => not line.is_blank())
  }
}

test "JSON takes nothing from the text round it, and adds nothing to it" (
  headers: List<Sent>,
  form: JsonForm,
  spread: Spread,
) {
  text = in_json([Sent.policy(0, false)] + headers, form, spread)
  own = found_in(text)
  expect own.size == 1 + headers.count(header => header is :policy(_, _))
  for above in [
    "img-src a",
    "content-security-policy: img-src a",
    "Content-Security-Policy\nimg-src a",
  ] {
    expect found_in("{above}\n{text}\n{above}") == ["img-src a"] + own + ["img-src a"]
  }

  expect found_in("Content-Security-Policy\n{text}") == own
  expect found_in("$ cat headers.json\n{text}\n$ export TOKEN=SECRET") == own
}

test "the rest of the JSON is listed as skipped, and so is what follows it on its line" {
  text = `{"vary": ["a"], "content-security-policy": ["img-src a"]}ann@laptop:~$ echo '["SECRET"]'`
  expect found_in(text) == ["img-src a"]
  expect read_paste(text).skipped == [`"vary": ["a"]`, `ann@laptop:~$ echo '["SECRET"]'`]
}

test "JSON may have escapes, comments, spare commas, blank lines and wrapped strings" {
  text = "\{\n// Ours.\n\n\"Content-Security-Policy\": \"img-src\n  \\u0027self\\u0027 a\\/b\",\n}"
  expect found_in(text) == ["img-src 'self' a/b"]
}

test "these other ways to write the header give its policy too" {
  for text in [
    `Headers: [{"name": "content-security-policy", "value": "img-src a"}]`,
    `}, {"name": "content-security-policy", "value": "img-src a"}]}`,
    "\"name\": \"content-security-policy\",\n\"value\": \"img-src a\"",
    `{"content-security-policy": [{"key": "Content-Security-Policy", "value": "img-src a"}]}`,
    `{"rawHeaders": ["Vary", "Content-Security-Policy", "Content-Security-Policy", "img-src a"]}`,
    `["Set-Cookie: a=SECRET", "Content-Security-Policy: img-src a"]`,
    `res.writeHead(200, {"Content-Type": type, "Content-Security-Policy": "img-src a"});`,
    `{"Content-Security-Policy", "img-src a"},`,
    `{"Vary" => "a", "Content-Security-Policy" => "img-src a"}`,
    "\{\n\"Content-Security-Policy\" = \"img-src a\"\n}",
    `"Content-Type": type, "Content-Security-Policy": "img-src a" });`,
    "headers: \{\n\"Content-Type\": type,\n\"Content-Security-Policy\":\n\"img-src a\",\n}",
    `add_header Report-To '{"group":"a"}'; add_header Content-Security-Policy "img-src a";`,
    "location /\n\{\nadd_header Content-Security-Policy \"img-src a\";\n}",
    "[\{\"name\": \"cut\n\nimg-src a",
    "[\{\"name\": \"cut\ncontent-security-policy: img-src a",
  ] {
    expect (text, found_in(text)) == (text, ["img-src a"])
  }
}

test "what only looks like the header in JSON gives no policy, and is skipped" {
  for text in [
    `{"vary": ["Content-Security-Policy", "sandbox"], "csp": "img-src a; font-src a"}`,
    `{"name": "content-security-policy", "value": null, "comment": "img-src a; font-src a"}`,
    `[{"name": "content-security-policy" "value": "img-src a; font-src a"}]`,
    `{ key: "Content-Security-Policy", value: "img-src a; font-src a" },`,
    `[{'name': 'content-security-policy', 'value': "img-src a; font-src a"}]`,
    `"Content-Security-Policy": ["img-src a", "font-src a"].join("; "),`,
    `"name": "content-security-policy", "value": "sandbox", "name": "a", "value": "SECRET"`,
    `sent = {"set-cookie": ["a=SECRET; sandbox"],`,
  ] {
    expect read_paste(text) == paste.Paste { skipped: [text] }
  }
}

test "of a HAR file, only the last response counts, and no request does" {
  entries = ["old", "new"].map(host => {
    sent = `{"headers": [{"name": "content-security-policy", "value": "img-src HOST"}]`
    "\{\"request\": {sent}}, \"response\": {sent.replace("HOST", host)}, \"status\": 200}}"
  })

  text = "\{\"log\": \{\"entries\": [{entries.join(", ")}]}}"
  expect found_in(text) == ["img-src new"]
  expect read_paste(text).skipped.has("img-src old")
}

test "a variable in JSON is no policy, and nor is JSON that's another header's value" {
  expect read_paste(`{"key": "Content-Security-Policy", "value": "${CSP}"}`)
    == paste.Paste { skipped: [`${CSP}`], warnings: Set.of([Warning.variable]) }
  value = `{"content-security-policy": ["img-src a"]}`
  expect found_in("HTTP/2 200\nx-debug{each(": ", "\n", "\t")}{value}") == []
}

test "a template's braces don't end a wrapped policy" {
  expect found_in("img-src\n\{\{ \"a\" }}; font-src b") == [`img-src {{ "a" }}; font-src b`]
}
