// The sentences about suggestions and mends.
import ../../rules/kinds { Kind }
import ../../rules/notes { Note }
import ../../rules/remedy { Effect, Remedy }

pub fn advice(remedies: [Remedy]) -> Text { "If you trust it, {remedies.map(step).join(" Also ")}" }

fn step(found: Remedy) -> Text {
  name = found.directive.name.text()
  added = found.added.map(entry => entry.text).join(" ")
  fallback = found.copied_from else return "add `{added}` to `{name}`."
  "begin the policy with this `{name}`. It repeats what `{fallback.text()}` allowed, since it takes over from that completely."
}

pub fn note(found: Note) -> Text {
  match found {
    :wide(kind, effect) => caution(effect, kind)
    :files([file], opened) => "This allows {plurals(opened)} from `{file}` too."
    :files(files, opened) =>
      "This allows {plurals(opened)} from the {files.size.with_commas()} added script files too."
    :hashes(count, opened) => {
      others = opened.map(plural_by_hash).join(" and ")
      "This allows {others} with {if count == 1 { "the" } else { "an" }} added hash too."
    }
    :frames =>
      "This opens frames too, since an object that isn't a picture is also tested as a frame."
    :objects => "This may allow objects too, if they were only refused as frames."
    :speculation_rules => "This allows inline speculation rules too, since Chromium reads `'inline-speculation-rules'` from the new `script-src` and not from `default-src`."
    :wildcard(kind, entry) => "`{entry}` also allows {plural(kind)} from hosts that you didn't tick. On a shared domain, those may be strangers'."
  }
}

fn caution(effect: Effect, kind: Kind) -> Text {
  others = plurals(effect.opened)
  place = match effect.breadth {
    :file => return "This allows {others} from that file too."
    :folder(address) => "in the folder `{address}`"
    :host(origin) => "on the host `{origin}`"
    :site => "on the site"
    :scheme(name) => "with the scheme `{name}:`"
  }

  "This allows every {kind.singular} {place}{if others.is_empty() { "" } else { ", and {others} too" }}."
}

fn plurals(kinds: [Kind]) -> Text { kinds.map(plural).join(" and ") }

fn plural(kind: Kind) -> Text { kind.plural.lower_ascii() }

// The hash was added for an inline script, so "scripts" wouldn't say what else it allows.
fn plural_by_hash(kind: Kind) -> Text {
  if kind == :script { "script files" } else { plural(kind) }
}
