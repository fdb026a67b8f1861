// The page's state: what was typed, and what the rules make of it.
import ./examples
import ./rules/address { Address, AddressError }
import ./rules/kinds { Kind }
import ./rules/overview
import ./rules/paste
import ./rules/review
import ./rules/warnings

// This stands in while the site's address is missing. No real entry can name its host.
const unknown_site = Address { scheme: "https", host: "(your site)", path: "/" }

pub var site_text = examples.inherited.site
pub var pasted = examples.inherited.pasted

pub live site = address.read_site(@site_text) catch _ { unknown_site }
pub live site_error = error_in_site(@site_text)

pub live found = paste.read_paste(@pasted)
pub live policies = @found.policies
pub live skipped = @found.skipped
pub live has_variable = @found.warnings.has(:variable)
pub live warnings_shown = warnings.to_show(@found.warnings, not @policies.is_empty())
pub live reviews = @policies.map(policy => review.review_policy(policy, @site))
pub live rows = Kind.all.map(kind => overview.row(kind, @policies, @reviews, @site))

pub fn set_site(text: Str) { @site_text = text }
pub fn set_pasted(text: Str) { @pasted = text }

fn error_in_site(text: Str) -> AddressError? {
  _ = address.read_site(text) catch error { return error }
  none
}
