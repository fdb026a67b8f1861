import ./policy { read_policy }

fn governor_in(text: Str, kind: Kind) -> Text? {
  parsed = read_policy(text)
  parsed.directives[try governor(parsed, kind)].text()
}

test "a worker falls back through four directives, whatever order they're written in" {
  expect governor_in("default-src d; script-src s; child-src c; worker-src w", :worker)
    == "worker-src w"
  expect governor_in("default-src d; script-src s; child-src c", :worker) == "child-src c"
  expect governor_in("default-src d; script-src s", :worker) == "script-src s"
  expect governor_in("default-src d; frame-src f", :worker) == "default-src d"
  expect governor_in("frame-src f", :worker) is none
}

test "an empty directive still replaces the default" {
  expect governor_in("default-src *; img-src", :image) == "img-src"
}

test "eval() and event handlers pass over script-src-elem" {
  expect governor_in("script-src-elem e; script-src-attr a; script-src s", :eval) == "script-src s"
  expect governor_in("script-src-elem e; script-src s", :event_handler) == "script-src s"
}

test "default-src governs all but forms, base addresses and embedding pages" {
  parsed = read_policy("default-src 'none'")
  expect Kind.all.filter(kind => governor(parsed, kind) is none) == [:form, :base, :ancestor]
}

test "a garbled directive leaves the fallback in charge" {
  expect governor_in("default-src d; img-src ‘self’", :image) == "default-src d"
}
