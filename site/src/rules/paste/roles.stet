// What the line that begins an item is. One line may fit several roles, so they have an order.
import ./config
import ./headers { Line }
import ./json_headers
import ./markup { Page }
import ./mentions

// The first that fits wins, and each comment says why its role comes before those below. A role
// that `is_break` ends whatever is above it. Whether a status line or a header does depends on what
// that is, so `Line.is_next_header` decides.
pub table Role  | is_break: Bool {
  aside         | true  // A typed command may quote any of the rest.
  blank         | true
  json          | true   // Its strings may hold tags, and its members look like headers.
  markup        | true   // A tag has the header's name, and a comment may hold a whole header.
  page_text     | false  // A template's text may have the tag that ends a page's head.
  status        | false  // A header that has run into it belongs to no response.
  other_header  | false  // Its value may be a policy, a command or the header's name.
  mention       | false  // A command that unsets or edits the header looks like one that sends it.
  policy_header | true   // The command that sends it isn't skipped as the others are.
  command       | true   // The directives in its quotes would pass for a bare policy.
  bare_policy   | false
  stray         | false
}

pub fn role_of(line: Line, page: Page) -> Role {
  Role.all.first_where(role => fits(line, role, page)) else panic("any line may be a stray")
}

// Whether this line ends any header or policy that's above it. It hasn't been cut yet, so its JSON
// may still be behind a prefix.
pub fn is_break(line: Line) -> Bool {
  line.is_part
    or Role.all.any(role => role.is_break and fits(line, role, Page()))
    or (headers.is_named_in(line.text) and json_headers.find_span(line.text) is not none)
}

// Markup is read from the start of a line, so a part is never markup.
fn fits(line: Line, role: Role, page: Page) -> Bool {
  match role {
    :aside => line.is_aside()
    :blank => line.text.is_empty()
    :json => has_json(line)
    :markup => not line.is_part and markup.begins_on(line)
    :page_text => not line.is_part and page.goes_on_to(line)
    :status => line.is_status()
    :other_header => line.is_other_header()
    :mention => config.only_names_header(line.text)
    :policy_header => mentions.find_header(line.text) is not none
    :command => config.is_command(line.text)
    :bare_policy => line.looks_like_policy()
    :stray => true
  }
}

pub fn has_json(line: Line) -> Bool {
  line.begins_json
    or (json_headers.is_named_within(line.text)
      and not line.is_other_header()
      and not markup.begins_on(line))
}
