// The kinds of resource, and which directive governs each.
import ./names { Name }
import ./policy { Directive, Policy }

// A kind that has no address is code that's written in the page itself.
pub table Kind    | plural: Str        | singular: Str     | has_address: Bool {
  script          | "Scripts"          | "script"          | true
  style           | "Stylesheets"      | "stylesheet"      | true
  image           | "Images"           | "image"           | true
  frame           | "Frames"           | "frame"           | true
  connection      | "Connections"      | "connection"      | true
  font            | "Fonts"            | "font"            | true
  media           | "Audio and video"  | "media file"      | true
  worker          | "Workers"          | "worker"          | true
  manifest        | "Manifests"        | "manifest"        | true
  object          | "Objects"          | "object"          | true
  inline_script   | "Inline scripts"   | "inline script"   | false
  event_handler   | "Event handlers"   | "event handler"   | false
  eval            | "eval()"           | "call of eval()"  | false
  inline_style    | "Inline styles"    | "inline style"    | false
  style_attribute | "Style attributes" | "style attribute" | false
  form            | "Form targets"     | "form target"     | true
  base            | "Base addresses"   | "base address"    | true
  ancestor        | "Embedding pages"  | "embedding page"  | true
}

// The directives that a browser looks for, from the most specific to the least.
pub table fallbacks(kind: Kind) -> List<Name> {
  :script or :inline_script => [:script_src_elem, :script_src, :default_src]
  :event_handler            => [:script_src_attr, :script_src, :default_src]
  :eval                     => [:script_src, :default_src]
  :style or :inline_style   => [:style_src_elem, :style_src, :default_src]
  :style_attribute          => [:style_src_attr, :style_src, :default_src]
  :image                    => [:img_src, :default_src]
  :font                     => [:font_src, :default_src]
  :media                    => [:media_src, :default_src]
  :connection               => [:connect_src, :default_src]
  :frame                    => [:frame_src, :child_src, :default_src]
  :worker                   => [:worker_src, :child_src, :script_src, :default_src]
  :manifest                 => [:manifest_src, :default_src]
  :object                   => [:object_src, :default_src]
  :form                     => [:form_action]
  :base                     => [:base_uri]
  :ancestor                 => [:frame_ancestors]
}

// The position of the one directive that governs `kind`, or none if the policy doesn't limit it.
pub fn governor(policy: Policy, kind: Kind) -> Size? {
  spec chain = fallbacks(kind)
  claim (result is none) == every name in chain { policy.find(name) is none }

  // It's the first of the fallbacks that's in force.
  claim every step in 0..chain.size {
    if policy.find(chain[step]) is not none
        and every earlier in 0..step { policy.find(chain[earlier]) is none } {
      result == policy.find(chain[step])
    }
  }

  // An ignored directive, such as a repeated one, never governs anything.
  claim if result is some(index) {
    index < policy.directives.size
      and policy.standing(index) == :in_force
      and chain.has(policy.directives[index].name)
  }

  for name in fallbacks(kind) {
    if policy.find(name) is some(index) { return index }
  }

  none
}

// That directive itself, for claims to speak of.
pub spec fn governing(policy: Policy, kind: Kind) -> Directive? {
  governor(policy, kind).map(index => policy.directives[index])
}

// The fallbacks that a browser looks for, up to the one that it `found`.
pub fn consulted(kind: Kind, found: Name?) -> List<Name> {
  chain = fallbacks(kind)
  if chain.find_where(name => name == found) is some(last) { chain[..last + 1] } else { chain }
}

// default-src is always the last resort, and no kind has it alone.
claim every kind: Kind {
  every step, name in fallbacks(kind) {
    if name == :default_src { 0 < step and step == fallbacks(kind).size - 1 }
  }
}

// Why a browser doesn't compare an address with its kind's directive at all.
pub type Exemption = blank_page | inline_code

pub table exemption(kind: Kind, scheme: Str) -> Exemption? {
  :frame or :object | "about"      => :blank_page
  :frame            | "javascript" => :inline_code
  _                 | _            => none
}
