import ../helpers { found_in }
import ../paste { read_paste }
import ./responses { JsonForm, Sent, Spread, in_json }

test "behind a log's prefix, a request's policy doesn't count, and escapes are read" {
  line = `log {"request":{"headers":{"content-security-policy":"default-src *"}},"response":{"headers":{"content-security-policy":"default-src \u0027self\u0027"}}}`
  expect found_in(line) == ["default-src 'self'"]
}

const prefixes: List<Text> = [
  "log ", "response: ", "headers=", "2027-01-08T12:00:01Z [INFO] ", "[12:00:01] ", `["web"] `,
  "web-1  | ", "<134>Jan  8 12:00:01 web app[12]: ", "I, [12:00:01 #1234]  INFO -- : ",
  `10.0.0.1 "GET /a" 200 `, `{main} got {"id": 1} and `, "after an edit ",
]

test "JSON gives the same policies behind a log's prefix" (
  headers: List<Sent>,
  spread: Spread,
  pick: u8,
  size: u16,
) {
  prefix = prefixes[pick % prefixes.size]
  for form in JsonForm.all {
    whole = in_json([Sent.policy(0, false)] + headers, form, spread)
    expect (prefix + whole, read_paste(prefix + whole).policies)
      == (prefix + whole, read_paste(whole).policies)

    if form.is_part or spread != :one_line { continue }
    cut = prefix + whole[..size % whole.size]
    expect (cut, found_in(cut)) == (cut, [])
  }
}
