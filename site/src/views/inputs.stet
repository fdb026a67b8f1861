// The side of the page where the policy is pasted.
import icons { Icon }
import ../reader
import ./parts { PolicyName, Prose, Tally }
import ./toolbar { Toolbar }
import ./wording/about_inputs

pub view Inputs() {
  <div class="stack">
    <header>
      <h1><Icon name={icons.shield_check}/>"Content Policy Reader"</h1>
      <p class="muted">
        "See what a content security policy really allows, and why it blocks the rest."
      </p>
    </header>
    <Toolbar/>
    <SiteField/>
    <PolicyField/>
    <Found/>
  </div>
}

view SiteField() {
  <label>
    "Your site's address"
    <input
      id="site"
      aria-label="Your site's address"
      aria-describedby="site-hint"
      class="code"
      inputmode="url"
      spellcheck="false"
      autocapitalize="off"
      aria-invalid={reader.site_error is some(error) and error != :blank}
      value={reader.site_text}
      on.input={reader.set_site(value)}
    />
    <small id="site-hint">
      if reader.site_error is some(error) {
        <Prose text={about_inputs.address_error(error)}/> " Until then, an https site is assumed."
      } else {
        <Prose text="`'self'` stands for `{reader.site.origin()}`."/>
      }
    </small>
  </label>
}

view PolicyField() {
  <label>
    "Policy"
    <textarea
      aria-label="Policy"
      aria-describedby="policy-hint"
      id="policy"
      class="code"
      spellcheck="false"
      autocapitalize="off"
      value={reader.pasted}
      on.input={reader.set_pasted(value)}
    ></textarea>
    <small id="policy-hint">
      "Paste a bare policy, response headers as text or JSON, a <meta> tag or a line of server config. A comma or a blank line begins another policy. Nothing leaves your browser."
    </small>
  </label>
}

// Says how the paste was understood, so that a wrong guess doesn't go unseen.
view Found() {
  <ul class="found" aria-label="Policies found">
    for index, policy in reader.policies key index {
      <li>
        <PolicyName index={index} is_report_only={policy.delivery.is_report_only}/>
        " {about_inputs.size_of(policy)}"
        <Tally reviews={reader.reviews.get(index) else []}/>
      </li>
    }
  </ul>
  if not reader.skipped.is_empty() {
    <details>
      <summary>"Skipped {reader.skipped.size.with_noun("line", "lines")} of the paste"</summary>
      <pre class="code">{reader.skipped.join("\n")}</pre>
    </details>
  }
}
