import ../helpers { meta_tag }
import ../paste { read_paste }

test "a header in a comment or beside a tag, and a tag with no content, are listed as skipped" {
  header = "Content-Security-Policy: font-src a"
  for text in [
    "# {header}",
    "{meta_tag} {header}",
    "<p>{header}</p>",
    "HTTP/2 200 Content-Security-Policy: img-src a {header}",
    "Content-Security-Policy: img-src a\\r\\n{header}",
    `<meta http-equiv="Content-Security-Policy" value="font-src a">`,
    `{"content-security-policy": "img-src a" /* "content-security-policy": "font-src a" */}`,
  ] {
    expect (text, read_paste(text).skipped.any(line => line.contains("font-src a"))) == (text, true)
  }
}

const headers_and_tags: List<Text> = [
  "Content-Security-Policy: POLICY",
  `"Content-Security-Policy-Report-Only": "POLICY"`,
  "'Content-Security-Policy': 'POLICY'",
  `add_header Content-Security-Policy "POLICY";`,
  "add_header Content-Security-Policy \"\nPOLICY\";",
  "Header set Content-Security-Policy POLICY",
  `{"content-security-policy": "POLICY"}`,
  `[{"name": "content-security-policy", "value": "POLICY"}]`,
  `<meta http-equiv="Content-Security-Policy" content="POLICY">`,
]

const surroundings: List<Text> = [
  " ", ", ", "; ", "\n", "\n\n", " # ", "\n# ", " // ", " /* ", " */ ", "\n\{", "}", " log ",
  " 12:00:01 ", "\nHTTP/2 200\n", "\n$ ", "\nx-a: ", "<head>", "<p>", "<!--", "-->", "<noscript>",
]

test "every header or tag is either read or listed as skipped" (picks: List<(List<u8>, u8)>) {
  var text = ""
  for at, (before, pick) in picks {
    for each_pick in before[..min(before.size, 2)] {
      text += surroundings[each_pick % surroundings.size]
    }

    text += " "
      + headers_and_tags[pick % headers_and_tags.size].replace("POLICY", "img-src h{at}.a")
  }

  pasted = read_paste(text)
  shown = (pasted.policies.map(it => it.text()) + pasted.skipped).join("\n")
  lost = List.filled_by(picks.size, at => "h{at}.a").filter(host => not shown.contains(host))
  expect (text, lost) == (text, [])
}
