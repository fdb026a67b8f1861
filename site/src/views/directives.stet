// Each policy in the order that it's written, and then a tidy copy of it.
import extra/code_view
import ../reader
import ../rules/policy { Policy }
import ../rules/review { Review }
import ../rules/tidy
import ../rules/writing
import ./parts { Entries, IgnoredDirective, PolicyName }
import ./wording/about_policies

pub view Directives() {
  for index, policy in reader.policies key index {
    reviews = reader.reviews.get(index) else continue
    <section>
      <h2><PolicyName index={index} is_report_only={policy.delivery.is_report_only}/></h2>
      <dl>
        for position, review in reviews key position { <Directive review={review}/> }
      </dl>
      <TidyCopy policy={policy} reviews={reviews}/>
    </section>
  }
}

view Directive(review: Review) {
  <div class="directive" class.ignored={review.standing != :in_force}>
    <dt><code>{review.directive.spelling}</code></dt>
    <dd>
      if review.standing == :in_force {
        <p class="purpose">{about_policies.purpose(review)}</p>
        <Entries findings={review.findings}/>
      } else {
        <IgnoredDirective review={review}/>
      }
    </dd>
  </div>
}

view TidyCopy(policy: Policy, reviews: [Review]) {
  live text = tidy.tidy_copy(policy, reviews).text()

  <div class="tidy">
    if reader.site_error is not none {
      <p class="muted">"Give your site's address to get a tidy copy."</p>
    } else if @text == policy.text() {
      <p class="muted">"There's nothing that the page can safely tidy."</p>
    } else {
      <p class="muted">
        "This shorter policy does the same on your site. Mistakes are left for you to mend, and what older browsers need is kept."
      </p>
      <code_view.Code
        text={writing.delivered(@text, policy.delivery)}
        title="Tidy copy"
        line_numbers={false}
        wrap={true}
      />
    }
  </div>
}
