import ./paste { read_paste }
import ./policy { Delivery }
import ./responses { JsonForm, Sent, Spread, in_json, some_policies }

fn found(text: Str) -> List<Text> { read_paste(text).policies.map(each => each.text()) }

test "a pair of a name and a value gives its policy" {
  label = each("name", "key")
  gap = each(" ", "\n")
  is_value_first = each(false, true)
  pairs = [
    ("content-security-policy", "default-src 'self'"),
    ("set-cookie", "session=SECRET; Path=/"),
  ].map(((name, value)) => {
    members: List<Text> = ["\"{label}\": \"{name}\"", "\"value\": \"{value}\""]
    "\{{(if is_value_first { members.reversed() } else { members }).join(",{gap}")}}"
  })

  expect found("[{pairs.join(",{gap}")}]") == ["default-src 'self'"]
}

test "each string in a list after the header's name is a policy" {
  text = [
    `{"content-type":["text/html"],`,
    `"content-security-policy":["default-src 'self'; img-src *","img-src https://a.example"],`,
    `"set-cookie":["session=SECRET; Path=/"]`,
    "}",
  ].join("\n")
  expect found(text) == ["default-src 'self'; img-src *", "img-src https://a.example"]
}

test "JSON gives just the policies that it sent, whatever other headers it has" (
  headers: List<Sent>,
  spread: Spread,
) {
  expected = headers.filter_map(header => {
    :policy(pick, is_report_only) = header else return none
    text = some_policies[pick % some_policies.size]
    policy.read_policy(text, delivery: Delivery { is_report_only })
  })

  for form in JsonForm.all {
    text = in_json(headers, form, spread)
    pasted = read_paste(text)
    expect (text, pasted.policies) == (text, expected)
    expect not pasted.has_variable
    expect pasted.skipped.join("").count("SECRET") == text.count("SECRET")
  }
}

test "JSON that's cut short gives no policy, and all its lines are skipped" (
  headers: List<Sent>,
  spread: Spread,
  size: u16,
) {
  for form in JsonForm.all.filter(it => not it.is_part) {
    whole = in_json([Sent.policy(0, false)] + headers, form, spread)
    text = whole[..size % whole.size]
    pasted = read_paste(text)
    expect (text, pasted.policies) == (text, [])
    expect pasted.skipped.size == text.lines().count(line => not line.is_blank())
  }
}

test "JSON takes nothing from the text round it, and adds nothing to it" (
  headers: List<Sent>,
  form: JsonForm,
  spread: Spread,
) {
  text = in_json([Sent.policy(0, false)] + headers, form, spread)
  own = found(text)
  expect own.size == 1 + headers.count(header => header is :policy(_, _))
  for above in [
    "img-src a",
    "content-security-policy: img-src a",
    "Content-Security-Policy\nimg-src a",
  ] {
    expect found("{above}\n{text}\n{above}") == ["img-src a"] + own + ["img-src a"]
  }

  expect found("Content-Security-Policy\n{text}") == own
  expect found("$ cat headers.json\n{text}\n$ export TOKEN=SECRET") == own
}
