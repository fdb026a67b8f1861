import ../helpers { found_in }
import ../paste { read_paste }
import ../warnings { Warning }

const tag = `<meta http-equiv="Content-Security-Policy" content="default-src 'none'">`

fn with_head(head: Str) -> Text {
  "<html><head>{head.replace("TAG", tag)}</head><body></body></html>"
}

test "a tag that a browser ignores gives no policy, and is skipped" {
  head = each(
    `<img src="/p.gif">TAG`,
    "<div>x</div>TAG",
    "<noscript>TAG</noscript>",
    "<template>TAG</template>",
  )
  expect found_in(with_head(head)) == []
  expect read_paste(with_head(head)).skipped.has(tag)
  expect read_paste(with_head(head)).warnings.has(:ignored_tag)
}

test "text, a later element and what's inside the head's own elements don't end the head" {
  head = each(
    `<title>Shop</title><noscript><img src="/p.gif"></noscript>TAG`,
    `{% include 'seo' %}TAG`,
    `TAG<img src="/p.gif">`,
  )
  expect found_in(with_head(head)) == ["default-src 'none'"]
  expect not read_paste(with_head(head)).warnings.has(:ignored_tag)
}

test "a tag in the body is only warned of if the paste has a head" {
  body = "<body>{tag}</body>"
  expect read_paste(body) == paste.Paste { skipped: [body] }
  expect read_paste("<head></head>{body}")
    == paste.Paste { skipped: ["<head>", "</head>", body], warnings: Set.of([Warning.ignored_tag]) }
}

test "each response's page has a head of its own" {
  moved = "HTTP/1.1 301\n\n{with_head("<title>Moved</title>")}"
  expect found_in("{moved}\nHTTP/2 200\n\n{with_head("TAG")}") == ["default-src 'none'"]
}

test "a header or a config below an open head still counts" {
  below = each("Content-Security-Policy: ", "\n")
  written = "script-src 'nonce-<%=n%>'"
  expect found_in("<head>\n{below}{written}") == [written]
}

// A template may leave any of these between two elements.
const gaps: List<Text> = ["", "\n", "\n\n  ", `{% if a %}`, "\n\{\{ a }} ", "\na < b\n"]

table Part | written: Str                                      | ends_head: Bool {
  base     | `<BASE href="/">`                                 | false
  link     | `<link rel="icon" href="a.png"/>`                 | false
  meta     | `<meta charset="utf-8">`                          | false
  script   | "<script>\nwrite('<div><noscript>')\n</script>"   | false
  style    | "<style>/* <p> */</style>"                        | false
  title    | "<title>a <b>c</b></title>"                       | false
  comment  | "<!--\n<div>\n-->"                                | false
  noscript | "<NOSCRIPT>\n<img src=a><template>\na</noscript>" | false
  template | "<template id=a><template></template>\n<div>\na </template>" | false
  end_tag  | "</head>"                                         | false
  image    | "<IMG\n src=a>"                                   | true
  block    | "<div>a</div>"                                    | true
  custom   | "<x-seo/>"                                        | true
  header   | "<header></header>"                               | true
  body     | "<body class=a></body>"                           | true
}

table Place | around: Str                      | is_inert: Bool {
  plain     | "TAG"                            | false
  noscript  | "<noscript>GAPTAGGAP</noscript>" | true
  template  | "<template><template></template>GAPTAG</template>" | true
}

type Step = other(Part) | policy(Place)

test "a tag gives its policy just where a browser obeys it, and is skipped elsewhere" (
  steps: List<(u8, Step)>,
  has_head: Bool,
  first_gap: u8,
) {
  var text = if has_head { "<html>{gaps[first_gap % gaps.size]}<head lang=en>" } else { Text("") }
  var has_ended = false, obeyed = List<Text>(), ignored = List<Text>()
  for at, (pick, step) in steps {
    gap = gaps[pick % gaps.size]
    match step {
      :other(part) => {
        text += gap + part.written
        if has_head and part.ends_head { has_ended = true }
      }
      :policy(place) => {
        own = tag.replace("'none'", "host-{at}")
        text += gap + place.around.replace("GAP", gap).replace("TAG", own)
        if has_ended or place.is_inert {
          ignored.push(own)
        } else {
          obeyed.push("default-src host-{at}")
        }
      }
    }
  }

  pasted = read_paste(text)
  expect (text, found_in(text)) == (text, obeyed)
  expect ignored.all(own => pasted.skipped.has(own))
  expect pasted.warnings.has(:ignored_tag) == not ignored.is_empty()
}
