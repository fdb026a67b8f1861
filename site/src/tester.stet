// The state of the request that's being tested.
import ./examples
import ./reader
import ./rules/address { AddressError }
import ./rules/kinds { Exemption, Kind }
import ./rules/source
import ./rules/trial { Trial }
import ./rules/verdict { Request }

// The form, as it's filled in.
pub data Question {
  kind: Kind = :script,
  address: Text = "",
  nonce: Text = "",
  integrity: Text = "",
  is_added_by_script: Bool = false,
  is_redirected: Bool = false,
}

pub type Answer = needs_site | needs_address(AddressError) | exempt(Exemption) | tried(Trial)

pub var question = Question { address: examples.inherited.address }

pub live answer = if reader.site_error is none { ask(@question) } else { Answer.needs_site }

// The form asks about a nonce and the like only where one of these makes it matter.
pub live governing_entries = reader.policies.flat_map(policy => {
  index = kinds.governor(policy, @question.kind) else return []
  policy.directives[index].entries.map(entry => entry.source)
})

pub live can_redirect = @question.kind is not :base | :ancestor

pub fn set_question(take next: Question) { @question = next }

fn ask(asked: Question) -> Answer {
  target = address.read_resource(asked.address, reader.site) catch error {
    return :needs_address(error)
  }

  if kinds.exemption(asked.kind, target.scheme) is some(reason) { return :exempt(reason) }

  request = Request {
    kind: asked.kind,
    site: reader.site,
    target,
    nonce: asked.nonce.trim(),
    hashes: source.read_integrity(asked.integrity),
    is_added_by_script: asked.is_added_by_script,
    is_redirected: asked.is_redirected and @can_redirect,
  }

  :tried(trial.hold_trial(reader.policies, request))
}
