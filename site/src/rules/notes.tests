import ./helpers { inline_message, mended_by, report, script_report, shop, tiles }

fn notes_for(pasted: Str, violations: [Text]) -> List<Note> {
  on_mend(mended_by(pasted, violations)[0], shop)
}

test "a script opens workers unless they get a directive of their own" {
  file = script_report("https://cdn.example/js/a.js")
  expect notes_for("default-src 'self'", [
    file,
    report("worker-src", "blob"),
    report("img-src", "data"),
  ]) == [Note.wide(:worker, Effect { breadth: :scheme("blob"), opened: [] })]
  expect notes_for("default-src 'self'", [file, script_report("https://cdn.example/b.js")])
    == [Note.files(["https://cdn.example/b.js", "https://cdn.example/js/a.js"], [:worker])]
  for pasted in ["script-src-elem 'self'", "default-src 'self'; child-src 'none'"] {
    expect notes_for(pasted, [file]) == []
  }
}

test "a wide entry has a note, and one that's left out has none" {
  addresses = [
    "https://a.example/js/a/", "https://a.example/js/", "https://b.example",
    "https://shop.example/a.js",
  ]
  breadths: List<remedy.Breadth> = [
    :site, :folder("https://a.example/js/"), :host("https://b.example"),
  ]
  expect notes_for("script-src 'none'", addresses.map(script_report))
    == breadths.map(breadth => Note.wide(:script, Effect { breadth, opened: [:worker] }))
}

test "a hash names the other kinds that it counts for" {
  (code, style) =
    (inline_message("Executing inline script"), inline_message("Applying inline style"))
  expect notes_for("default-src 'self'", [code, style]) == [Note.hashes(1, [:script])]
  expect notes_for("default-src 'unsafe-hashes'", [code, style])
    == [Note.hashes(1, [:script, :event_handler]), Note.hashes(1, [:style_attribute])]
  expect notes_for("default-src 'unsafe-hashes'; style-src-attr 'none'", [style]) == []
}

test "a copy of default-src says if it turns speculation rules on" {
  rest = "'inline-speculation-rules'; worker-src 'none'"
  expect notes_for("default-src {rest}", [script_report("https://a.example/a")])
    == [Note.speculation_rules]
  expect notes_for("script-src {rest}", [script_report("https://a.example/a")]) == []
}

test "each added wildcard has a note, and a pasted one has none" {
  sockets = ["a", "b", "c"].map(it => report("connect-src", "wss://{it}.live.example:81"))
  fonts = tiles().map(it => it.replace("img-src", "font-src"))
  pasted = "default-src *.cdn.example"
  expect on_mend(mended_by(pasted, tiles() + sockets + fonts, uses_wildcards: true)[0], shop) == [
    Note.wildcard(:image, "https://*.tile.maps.example"),
    Note.wildcard(:connection, "wss://*.live.example:81"),
    Note.wildcard(:font, "https://*.tile.maps.example"),
  ]
  expect notes_for(pasted, tiles()) == []
}

test "an object has a note just when it opens frames" {
  pdf = report("object-src", "https://docs.example/a.pdf")
  frame = report("frame-src", "https://video.example")
  expect notes_for("default-src 'self'", [pdf]) == [Note.frames]
  expect notes_for("default-src 'self'; frame-src docs.example", [pdf, frame]) == []
  expect notes_for("default-src 'self'", [pdf.replace(".pdf", ".png"), frame]) == []
}

test "a frame has a note if it may let in an object that was only refused as one" {
  frame = report("frame-src", "https://a.docs.example")
  for pasted in ["frame-src 'self'", "default-src 'self'; object-src *.docs.example/pdf/"] {
    expect notes_for(pasted, [frame]) == [Note.objects]
  }

  for objects in ["", "object-src 'none'", "object-src 'self' docs.example data:"] {
    expect notes_for("default-src 'self'; {objects}", [frame]) == []
  }
}
