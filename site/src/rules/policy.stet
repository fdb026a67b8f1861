// One policy, and which of its directives a browser obeys.
import ./names { Name }
import ./source { Source }

pub data Entry { text: Text, source: Source }

// A directive is garbled if it has a character that isn't printable ASCII, such as a curly quote.
pub data Directive { name: Name, spelling: Text, entries: List<Entry>, is_garbled: Bool = false }

pub data Delivery { is_report_only: Bool = false, is_meta_tag: Bool = false }
pub data Policy { directives: List<Directive>, delivery: Delivery }

// Every case but the first is a reason for a browser to ignore a directive.
pub type Standing =
  | in_force
  | repeated
  | unknown
  | retired
  | garbled
  | not_for_meta_tags
  | not_for_report_only

pub fn read_policy(text: Str, delivery: Delivery = Delivery {}) -> Policy {
  // Each part between semicolons that isn't blank is a directive, in order and with any repeats.
  spec written = text.parts(';').filter(part => part.word_list().size > 0)
  claim result.directives.size == written.size and result.delivery == delivery
  claim every index, directive in result.directives { directive.is_read_from(written[index]) }

  Policy { directives: text.split(';').list().filter_map(read_directive), delivery }
}

pub fn read_entry(text: Str) -> Entry { Entry { text, source: source.read_source(text) } }

fn read_directive(text: Str) -> Directive? {
  claim if result is some(directive) {
    directive.is_read_from(text)
  } else {
    text.word_list().size == 0
  }

  words = text.words().list()
  spelling = try words.first()
  Directive {
    name: names.read_name(spelling),
    spelling,
    entries: words[1..].map(read_entry),
    is_garbled: words.any(word => word.bytes.any(c => c is not '!'..='~')),
  }
}

// The first word is the name, and each of the others is an entry.
pub spec fn Directive.is_read_from(self, text: [u8]) -> Bool {
  words = text.word_list()
  words.size == @entries.size + 1
    and @spelling == words[0]
    and @name == names.read_name(@spelling)
    and every index, entry in @entries {
      entry.text == words[index + 1] and entry.source == source.read_source(entry.text)
    }
}

pub fn Directive.text(self) -> Text { ([@spelling] + @entries.map(entry => entry.text)).join(" ") }

pub fn Directive.has(self, wanted: Source) -> Bool { @entries.any(entry => entry.source == wanted) }

pub fn Policy.text(self) -> Text { @directives.map(directive => directive.text()).join("; ") }

// Whether a nonce has a mark of a template or a variable, as 'nonce-$id' and 'nonce-{{ id }}' do.
pub fn Policy.has_nonce_placeholder(self) -> Bool {
  @directives.any(directive => directive.entries.any(entry => {
    lower = entry.text.lower_ascii()
    lower.cut_text("'nonce-").1 is some(nonce) and nonce.bytes.any(c => c is '$' | '{' | '%' | '<')
  }))
}

pub fn Policy.standing(self, index: Size) -> Standing {
  require index < @directives.size

  // A directive is marked as repeated exactly when an earlier one has its name.
  spec name = @directives[index].name
  claim (result == :repeated)
    == (name != :unknown and any earlier in 0..index { @directives[earlier].name == name })
  claim if name == :unknown { result == :unknown }

  // In an ordinary header, the first readable list of sources under each name counts.
  claim if name.role == :sources
      and not @delivery.is_meta_tag
      and not @directives[index].is_garbled {
    result is :in_force | :repeated
  }

  directive = @directives[index]
  if directive.name == :unknown { return :unknown }
  if @directives[..index].any(earlier => earlier.name == directive.name) { return :repeated }
  if directive.name.role == :retired { return :retired }
  if directive.is_garbled { return :garbled }
  standing_by_delivery(directive.name, @delivery.is_meta_tag, @delivery.is_report_only)
}

table standing_by_delivery(name: Name, is_meta_tag: Bool, is_report_only: Bool) -> Standing {
  _                                      | true      | true => :not_for_meta_tags
  :frame_ancestors or :sandbox or :report_uri | true | _    => :not_for_meta_tags
  :sandbox or :upgrade_insecure_requests | _         | true => :not_for_report_only
  _                                      | _         | _    => :in_force
}

// The position of the directive by this name that a browser obeys.
pub fn Policy.find(self, name: Name) -> Size? {
  claim if result is some(index) { index < @directives.size }
  claim every index in 0..@directives.size {
    (result == index) == (@directives[index].name == name and @standing(index) == :in_force)
  }

  first = try @directives.find_where(directive => directive.name == name)
  if @standing(first) == :in_force { first } else { none }
}
