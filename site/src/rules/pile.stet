// Finds the violations in whatever was pasted, and counts those that are alike.
import json { Node }
import ./address { Address }
import ./messages
import ./reports
import ./violation { Skip, Violation }

pub data Row { id: Text, violation: Violation, count: Int }
pub data Skipped { text: Text, reason: Skip }
pub data Pile { rows: List<Row>, skipped: List<Skipped> }

const deepest = json.Options {}.max_depth
const separators = ascii_set(" \t\r\n,]")

pub fn read_pile(text: Str, site: Address) -> Pile {
  ends = ends_of_values(text)
  var tally = Tally { site }, at = text.bytes.skip(0, separators)
  while at < text.size {
    if ends.get(at) is some(end) and tally.add_json(text[at..end]) {
      at = end
    } else if opens_list(text[at..]) {
      // A list that's damaged or cut short may still have whole reports in it.
      at += 1
    } else if is_object(text[at..]) and ends.get(at) is some(end) and not text[at..end].has('\n') {
      // The rest of its line may have thousands more.
      tally.add_line(text[at..end])
      at = end
    } else {
      line = text[at..].cut('\n').0
      tally.add_line(line.trim_end())
      at += line.size
    }

    at = text.bytes.skip(at, separators)
  }

  // The sort is stable, so ties stay in the order of their first appearance.
  Pile { rows: tally.rows.values().sorted_by(row => -row.count), skipped: tally.skipped }
}

// Where each bracket is closed, by the place where it's opened. A string ends with its line, so
// that one which is cut short doesn't take in the next.
fn ends_of_values(text: Str) -> Map<Int, Int> {
  var ends = Map<Int, Int>(), open = Deque<Int>(), is_in_string = false, is_escaped = false
  for at, byte in text.bytes {
    if byte == '\n' {
      (is_in_string, is_escaped) = (false, false)
    } else if is_escaped {
      is_escaped = false
    } else if byte == '"' {
      is_in_string = not is_in_string
    } else if is_in_string {
      is_escaped = byte == '\\'
    } else if byte is '{' | '[' {
      open.push_back(at)

      // What's too deep for the parser isn't worth trying, which would take a pass for each level.
      if open.size > deepest { _ = open.pop_front() }
    } else if byte is '}' | ']' and open.pop_back() is some(start) {
      ends[start] = at + 1
    }
  }

  ends
}

fn is_object(text: Str) -> Bool { text.starts_with("\{\"") }

// A line of a log may begin with a bracket too, as in "[Report Only]".
fn opens_list(text: Str) -> Bool {
  rest = text.strip_prefix("[") else return false
  rest.trim_start().get(0) is none | some('{' | '[' | ']')
}

type Tally { site: Address, rows: Map<Text, Row> = Map(), skipped: List<Skipped> = [] }

// Returns false unless this is JSON with an object in it.
fn Tally.add_json(edit self, text: Str) -> Bool {
  if not text.has('{') { return false }
  document = json.parse(text) catch _ { return false }
  @add_node(document.root())
  true
}

fn Tally.add_node(edit self, node: Node) {
  if node.value() is :list(items) {
    for item in items { @add_node(item) }
    return
  }

  found = reports.read_report(node, @site) catch reason {
    return @skipped.push(Skipped { text: node.json(), reason })
  }

  @count(found)
}

fn Tally.add_line(edit self, line: Str) {
  // A report that's cut short may quote a message, in its sample or its address.
  if is_object(line) {
    return @skipped.push(Skipped { text: line, reason: :unreadable })
  }

  found = messages.read_message(line, @site) catch reason {
    return @skipped.push(Skipped { text: line, reason })
  }

  @count(found)
}

fn Tally.count(edit self, violation: Violation) {
  id = violation.id()
  @rows.get_or_insert(id, Row { id, violation, count: 0 }).count += 1
}
