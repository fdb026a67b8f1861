import ./paste { read_paste }

fn found(text: Str) -> List<Text> { read_paste(text).policies.map(each => each.text()) }

test "a pair of a name and a value gives its policy" {
  label = each("name", "key")
  gap = each(" ", "\n")
  is_value_first = each(false, true)
  pairs = [
    ("content-security-policy", "default-src 'self'"),
    ("set-cookie", "session=SECRET; Path=/"),
  ].map(((name, value)) => {
    members: List<Text> = ["\"{label}\": \"{name}\"", "\"value\": \"{value}\""]
    "\{{(if is_value_first { members.reversed() } else { members }).join(",{gap}")}}"
  })

  expect found("[{pairs.join(",{gap}")}]") == ["default-src 'self'"]
}

test "each string in a list after the header's name is a policy" {
  text = [
    `{"content-type":["text/html"],`,
    `"content-security-policy":["default-src 'self'; img-src *","img-src https://a.example"],`,
    `"set-cookie":["session=SECRET; Path=/"]`,
    "}",
  ].join("\n")
  expect found(text) == ["default-src 'self'; img-src *", "img-src https://a.example"]
}
