import ./helpers { attribute_note, inline_message, report, shop, some_hash }
import ./pile

fn read(line: Str) -> Text {
  read_message(line, shop).id() catch reason { "skipped: {reason.name}" }
}

const violates = `violates the following Content Security Policy directive: "default-src 'none'".`

test "each kind is read in both wordings, whatever precedes it" {
  for (kind, today, older) in [
    ("script", "Loading the script", "load the script"),
    ("style", "Loading the stylesheet", "load the stylesheet"),
    ("image", "Loading the image", "load the image"),
    ("frame", "Framing", "frame"),
    ("connection", "Connecting to", "connect to"),
    ("font", "Loading the font", "load the font"),
    ("media", "Loading media from ", "load media from"),
    ("worker", "Creating a worker from", "create a worker from"),
    ("manifest", "Loading a manifest from", "load manifest from"),
    ("object", "Loading plugin data from", "load plugin data from"),
    ("form", "Sending form data to", "send form data to"),
    ("base", "Setting the document's base URI to", "set the document's base URI to"),
  ] {
    for prefix in [
      "",
      "cart:12 ",
      "[Report Only] ",
      "[12] ",
      "\{main} ",
      `[0108:INFO:CONSOLE(0)] "`,
    ] {
      lines = [
        "{prefix}{today} 'https://a.example/it's?q' {violates} The action has been blocked.",
        "{prefix}{today} 'https://a.example/it's' {violates.replace("following", "following report-only")}",
        "{prefix}Refused to {older} 'https://a.example/it's#f' because it {violates}",
      ]
      found = pile.read_pile(lines.join("\r\n"), shop)
      expect found.rows.map(row => (row.id, row.count)) == [("{kind} https://a.example/it%27s", 3)]
      expect found.skipped == []
    }
  }
}

test "code is known by its kind and the hash that's advised" {
  for (today, older, note, id) in [
    ("Executing inline script", "execute inline script", "", "inline_script {some_hash}"),
    ("Applying inline style", "apply inline style", "", "inline_style {some_hash}"),
    ("Applying inline style", "apply inline style", attribute_note, "style_attribute {some_hash}"),
    (
      "Executing inline event handler",
      "execute inline event handler",
      attribute_note,
      "event_handler {some_hash}",
    ),
    ("Running the JavaScript URL", "run the JavaScript URL", attribute_note, "inline_script "),
  ] {
    for action in [Text(today), "Refused to {older} because it"] {
      message = inline_message(action, note: note)
      expect read(message) == id and read(message.replace("'self'", "'sha256-abc'")) == id
    }
  }

  expect read(
    `Uncaught EvalError: Refused to evaluate a string as JavaScript because 'unsafe-eval' is not an allowed source of script in the following Content Security Policy directive: "script-src 'self'".`
  ) == "eval "
  expect read(
    `Evaluating a string as JavaScript violates the following Content Security Policy directive because 'unsafe-eval' is not an allowed source of script: "default-src 'none'".`
  ) == "eval "
}

test "nothing but a hash is taken for one" {
  for forged in [
    "'sha256-...'",
    "'unsafe-inline'",
    "*",
    "'sha256-abc' *",
    "'sha256-abc'; img-src *",
    "'nonce-abc'",
  ] {
    expect read(inline_message("Executing inline script", hash: forged)) == "inline_script "
  }
}

test "with 'unsafe-inline' turned off, a script has no hash and a style has no clear kind" {
  rest = "violates the following Content Security Policy directive 'default-src 'sha256-abc' 'unsafe-inline''. Note that 'unsafe-inline' is ignored if either a hash or nonce value is present in the source list."
  expect read("Executing inline script {rest}") == "inline_script "
  expect read("Applying inline style {rest}") == "skipped: unclear_kind"
}

test "other messages are skipped" {
  ancestors = violates.replace("default-src", "frame-ancestors")
  cases: List<(Text, Text)> = [
    ("GET https://shop.example/favicon.ico 404 (Not Found)", "unreadable"),
    (
      "Refused to connect to 'https://a.example/' because it violates the document's Content Security Policy.",
      "unreadable",
    ),
    ("Framing 'https://shop.example/' {ancestors}", "ancestor"),
    ("Refused to frame 'https://shop.example/' because an ancestor {ancestors}", "ancestor"),
    ("Framing '' {violates}", "unclear_address"),
    ("Framing 'https://a.example/' as a fenced frame {violates}", "unclear_address"),
    ("Fetching content from 'https://a.example/' {violates}", "unclear_kind"),
    (inline_message("Applying inline speculation rules"), "unclear_kind"),
    ("Loading the script 'chrome-extension://abc/a.js' {violates}", "extension"),
  ]
  for (line, reason) in cases { expect read(line) == "skipped: {reason}" }
}

test "a script is skipped if the console has cut its path" {
  cut = "https://a.example/{"x".repeat(493)}...{"x".repeat(510)}"
  expect read("Loading the script '{cut}' {violates}") == "skipped: unclear_address"
  expect read("Loading the script '{cut.replace("e/xx", "e/a?")}' {violates}")
    == "script https://a.example/a"
  expect read("Loading the image '{cut}' {violates}") == "image {cut}"
}

test "a message that's quoted in an address or a report doesn't count" {
  inner = "Loading the script 'https://evil.example/' {violates}"
  expect read("Loading the image 'data:,{inner}' {violates}") == "image data:"
  forged = report("img-src", "data:,{inner}")
  expect pile.read_pile(forged, shop).rows.map(row => row.id) == ["image data:"]
  expect pile.read_pile(forged.trim_suffix("}"), shop).rows == []
}
