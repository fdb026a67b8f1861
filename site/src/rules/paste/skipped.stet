// Gathers the text of a paste that gives no policy. A line is listed as soon as it's taken, and
// only comes off the list if its item is then read, so that none can be lost by being forgotten.
import ../names
import ../quoting { quotes }

// An item is one header, command, policy or run of markup or JSON. The latest begins at
// `item_start`. What's `beside` an item is met while that's still being taken, so it's listed last.
pub type Skipped { lines: List<Text> = [], item_start: Size = 0, beside: List<Text> = [] }

pub fn Skipped.new() -> Skipped { Skipped {} }

pub fn Skipped.add(edit self, text: Str) { @lines.push(text) }

pub fn Skipped.begin_item(edit self) { @item_start = @lines.size }

pub fn Skipped.unlist_item(edit self) { @lines.truncate(@item_start) }

// The end of the last line is to be taken again, as an item of its own.
pub fn Skipped.unlist_end(edit self, end: Str) {
  if edit @lines.last() is some(last) { last = Text(last.trim_suffix(end)) }
}

pub fn Skipped.add_comment(edit self, comment: Str) { @beside.push(comment) }

// What comes before a header is only worth listing if it may be part of another policy.
pub fn Skipped.add_prefix(edit self, prefix: Str) {
  if prefix.split_in(quotes).any(names.has_directive) { @beside.push(prefix.trim()) }
}

pub fn Skipped.into_list(take self) -> List<Text> {
  @lines.append(take @beside)
  take @lines
}
