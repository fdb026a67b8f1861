import ../helpers { found_in, meta_tag }
import ../paste { read_paste }
import ../warnings { Warning }

test "a meta tag gives up its policy, unless that's commented out" {
  text = """
    <head><title>Shop</title><META content="img-src &#39;self&#39;;
      font-src b" http-equiv='Content-Security-Policy'>
    <!--
    <meta http-equiv="Content-Security-Policy" content="img-src old">
    -->
    """
  expect found_in(text) == ["img-src 'self'; font-src b"]
  expect read_paste(text).policies[0].delivery == Delivery { is_meta_tag: true }
}

test "a meta tag is read as a browser reads it" {
  for attributes in [
    `content="img-src https:&#x2F;&#x2F;a &#X27;self&#39;" http-equiv="Content-Security-Policy"`,
    `http-equiv="Content-Security-Policy"content="img-src https://a 'self'"`,
    `id="a content=b" content  = "img-src https://a 'self'" http-equiv=content-security-policy`,
  ] {
    expect found_in("<meta {attributes}>") == ["img-src https://a 'self'"]
  }
}

test "a template's placeholder doesn't cut a meta tag short" {
  tag = `<meta http-equiv="Content-Security-Policy" content="script-src 'nonce-<%=n%>'; img-src a">`
  expect found_in(tag) == ["script-src 'nonce-<%=n%>'; img-src a"]
  expect found_in("<head>{tag}") == found_in(tag)
  expect found_in("script-src 'nonce-<script-nonce>'") == ["script-src 'nonce-<script-nonce>'"]
}

test "markup may be cut short, or have a config or headers round it" {
  expect found_in(meta_tag.trim_suffix(">")) == ["img-src 'none'"]
  expect found_in("<body>\n<script>\n\nContent-Security-Policy: img-src a") == ["img-src a"]
  section = `<If "%{HTTP_HOST} == 'a' && %{TIME_HOUR} > 1">`
  expect found_in("{section}\nHeader set Content-Security-Policy \"img-src a\"\n</If>")
    == ["img-src a"]
}

test "a tag after a directive doesn't make its line markup" {
  text = "default-src 'self'; {each("<!-- note -->", "<script>", "<meta>")}"
  expect found_in(text) == [text]
}

test "a policy is found among thousands of tags on one line" {
  tag = `<meta http-equiv="Content-Security-Policy" content="img-src a">`
  expect found_in("<p>Hello</p>".repeat(5000) + tag) == ["img-src a"]
}

const other_markup: List<Text> = [
  "<!doctype html>",
  "<title>\nReferrer; sandbox</title>",
  `<meta name="token" content="SECRET">`,
  "<script><!--\nrun()\n// --></script>",
  `<script>if (a<b) { quote = '"' }</script>`,
  "<script>\ntrack(\{\nreferrer: document.referrer,\ntoken: 'SECRET' })\n</script>",
  "<style>\n#a \{ color: red }</style>",
  "<!--\n\nContent-Security-Policy: font-src a\n-->",
  "<BODY>\nSandbox keys: SECRET\n<meta http-equiv=content-security-policy content=sandbox></BODY>",
  `{% block head %}`,
  "\n",
]

test "the rest of a page neither hides its meta tag nor adds a policy" (
  before: List<u8>,
  after: List<u8>,
) {
  parts =
    [before, after].map(picks => picks.map(pick => other_markup[pick % other_markup.size]).join(""))
  expect found_in(parts.join(meta_tag)) == ["img-src 'none'"]
}

// The rest is about where a browser obeys a tag.

fn with_head(head: Str) -> Text {
  "<html><head>{head.replace("TAG", meta_tag)}</head><body></body></html>"
}

test "a tag that a browser ignores gives no policy, and is skipped" {
  head = each(
    `<img src="/p.gif">TAG`,
    "<div>x</div>TAG",
    "<noscript>TAG</noscript>",
    "<template>TAG</template>",
  )
  expect found_in(with_head(head)) == []
  expect read_paste(with_head(head)).skipped.has(meta_tag)
  expect read_paste(with_head(head)).warnings.has(:ignored_tag)
}

test "text, a later element and what's inside the head's own elements don't end the head" {
  head = each(
    `<title>Shop</title><noscript><img src="/p.gif"></noscript>TAG`,
    `{% include 'seo' %}TAG`,
    `TAG<img src="/p.gif">`,
  )
  expect found_in(with_head(head)) == ["img-src 'none'"]
  expect not read_paste(with_head(head)).warnings.has(:ignored_tag)
}

test "a tag in the body is only warned of if the paste has a head" {
  body = "<body>{meta_tag}</body>"
  expect read_paste(body) == paste.Paste { skipped: [body] }
  expect read_paste("<head></head>{body}")
    == paste.Paste { skipped: ["<head>", "</head>", body], warnings: Set.of([Warning.ignored_tag]) }
}

test "each response's page has a head of its own" {
  moved = "HTTP/1.1 301\n\n{with_head("<title>Moved</title>")}"
  expect found_in("{moved}\nHTTP/2 200\n\n{with_head("TAG")}") == ["img-src 'none'"]
}

test "a header or a config below an open head still counts" {
  below = each("Content-Security-Policy: ", "\n")
  written = "script-src 'nonce-<%=n%>'"
  expect found_in("<head>\n{below}{written}") == [written]
}

// A template may leave any of these between two elements.
const gaps: List<Text> = ["", "\n", "\n\n  ", `{% if a %}`, "\n\{\{ a }} ", "\na < b\n"]

table Part | written: Str                                      | ends_head: Bool {
  base     | `<BASE href="/">`                                 | false
  link     | `<link rel="icon" href="a.png"/>`                 | false
  meta     | `<meta charset="utf-8">`                          | false
  script   | "<script>\nwrite('<div><noscript>')\n</script>"   | false
  style    | "<style>/* <p> */</style>"                        | false
  title    | "<title>a <b>c</b></title>"                       | false
  comment  | "<!--\n<div>\n-->"                                | false
  noscript | "<NOSCRIPT>\n<img src=a><template>\na</noscript>" | false
  template | "<template id=a><template></template>\n<div>\na </template>" | false
  end_tag  | "</head>"                                         | false
  image    | "<IMG\n src=a>"                                   | true
  block    | "<div>a</div>"                                    | true
  custom   | "<x-seo/>"                                        | true
  header   | "<header></header>"                               | true
  body     | "<body class=a></body>"                           | true
}

table Place | around: Str                      | is_inert: Bool {
  plain     | "TAG"                            | false
  noscript  | "<noscript>GAPTAGGAP</noscript>" | true
  template  | "<template><template></template>GAPTAG</template>" | true
}

type Step = other(Part) | policy(Place)

test "a tag gives its policy just where a browser obeys it, and is skipped elsewhere" (
  steps: List<(u8, Step)>,
  has_head: Bool,
  first_gap: u8,
) {
  var text = if has_head { "<html>{gaps[first_gap % gaps.size]}<head lang=en>" } else { Text("") }
  var has_ended = false, obeyed = List<Text>(), ignored = List<Text>()
  for at, (pick, step) in steps {
    gap = gaps[pick % gaps.size]
    match step {
      :other(part) => {
        text += gap + part.written
        if has_head and part.ends_head { has_ended = true }
      }
      :policy(place) => {
        own = meta_tag.replace("'none'", "host-{at}")
        text += gap + place.around.replace("GAP", gap).replace("TAG", own)
        if has_ended or place.is_inert {
          ignored.push(own)
        } else {
          obeyed.push("img-src host-{at}")
        }
      }
    }
  }

  pasted = read_paste(text)
  expect (text, found_in(text)) == (text, obeyed)
  expect ignored.all(own => pasted.skipped.has(own))
  expect pasted.warnings.has(:ignored_tag) == not ignored.is_empty()
}
