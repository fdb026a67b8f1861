// The box for violations, and a row to tick for each.
import fields
import extra/data_table
import ../checklist
import ../reader
import ../rules/pile { Row }
import ../rules/triage { Judgment, Obstacle }
import ../rules/violation { Skip }
import ../session
import ../tester { Question }
import ./mended_policies { Mends }
import ./parts { Prose, Warning }
import ./wording/about_violations

pub view Violations(on.test: Question) {
  <label>
    "Reports and console messages"
    <textarea
      aria-label="Reports and console messages"
      aria-describedby="violations-hint"
      class="code"
      spellcheck="false"
      autocapitalize="off"
      value={checklist.pasted}
      on.input={checklist.set_pasted(value)}
    ></textarea>
    <small id="violations-hint">
      "Paste JSON reports, or lines from Chromium's console. They stay in this tab, and out of any link."
    </small>
  </label>
  if session.would_lose_violations {
    <Warning role="status" text="This browser has no room to keep these over a reload."/>
  }
  if reader.site_error is not none {
    <p class="empty">"Give your site's address first, since the answers depend on it."</p>
  } else {
    <SkippedLines/>
    if not checklist.rows.is_empty() {
      <Ticking/>
      <Rows on.test={on.test(value)}/>
      <Mends/>
    } else if not checklist.pasted.is_blank() {
      <p class="empty">"There's no violation in that text."</p>
    }
  }
}

view SkippedLines() {
  if checklist.skipped.is_empty() { return }

  <details class="skipped">
    <summary>
      "Skipped {checklist.skipped.size.with_noun("line", "lines")} of the violations"
    </summary>
    for reason in Skip.all {
      lines = checklist.skipped.filter(each => each.reason == reason).map(each => each.text)
      if lines.is_empty() { continue }
      <h3>{about_violations.skip_reason(reason)}</h3>
      <pre class="code" tabindex="0">{lines.join("\n")}</pre>
    }
  </details>
}

view Ticking() {
  live total = checklist.rows.sum(row => row.count).with_noun("violation", "violations")

  <div class="row">
    <p class="total" role="status">
      "{@total} in {checklist.rows.size.with_noun("row", "rows")}, {checklist.ticked.size.with_commas()} ticked"
    </p>
    <div class="row end">
      <button class="small" on.click={checklist.tick_all()}>"Tick all"</button>
      <button class="small" on.click={checklist.set_ticks(Set())}>"Untick all"</button>
    </div>
  </div>
  <p class="lead">"Anyone can forge a report, so tick only what you know that your site needs."</p>
}

data Line { position: Int }
Line is fields.Fields

view Rows(on.test: Question) {
  live columns = [
    data_table.column("resource", "Resource", cell_class: "wrap", has_data: false),
    data_table.column(
      "count",
      "Count",
      width: 76,
      numeric: true,
      cell_class: "card-top",
      has_data: false,
    ),
    data_table.column("verdict", "By your policies", cell_class: "wrap", has_data: false),
  ]
  live lines = List.filled_by(checklist.rows.size, position => Line { position })
  live table = data_table.table(@lines, line => "{line.position}", @columns, is_paged: false)

  <data_table.Table table={@table} label="Violations found" class="violations in-pane">
    view cell(line, field) {
      row = checklist.rows.get(line.position) else return
      judgment = checklist.judgments.get(line.position) else return
      match field {
        "resource" => <Resource row={row} can_tick={judgment.can_tick()}/>
        "count" => <span class="count">{row.count.with_commas()}</span>
        else => <Outcome row={row} judgment={judgment} on.test={on.test(value)}/>
      }
    }
  </data_table.Table>
}

view Resource(row: Row, can_tick: Bool) {
  <label class="resource">
    <input
      type="checkbox"
      aria-label="Allow {about_violations.name_of(row.violation)}"
      disabled={not can_tick}
      checked={can_tick and checklist.ticks.has(row.id)}
      on.change={checklist.set_tick(row.id, checked)}
    />
    <span>
      <strong>{row.violation.kind.plural}</strong> " "
      <code>{about_violations.detail_of(row.violation)}</code>
    </span>
  </label>
}

view Outcome(row: Row, judgment: Judgment, on.test: Question) {
  <div class="outcome">
    if not judgment.blockers.is_empty() {
      <b class="danger">"Blocked by {about_violations.listed(judgment.blockers)}"</b>
      if not judgment.reporters.is_empty() {
        ", and reported by {about_violations.listed(judgment.reporters)}"
      }
    } else if not judgment.reporters.is_empty() {
      <b class="warning">"Only reported, by {about_violations.listed(judgment.reporters)}"</b>
    } else {
      <b class="success">"Already allowed"</b>
    }
  </div>
  if judgment.blockers.is_empty() and judgment.reporters.is_empty() {
    <p class="why">"A redirect or another policy may have caused it."</p>
  }
  for reason in Obstacle.all {
    policies = judgment.obstacles.filter(each => each.1 == reason).map(each => each.0)
    if policies.is_empty() { continue }
    <p class="why"><Prose text={about_violations.why_not(policies, reason, row.violation)}/></p>
  }
  if row.violation.target is some(target) {
    <button
      class="link"
      aria-label="Test {about_violations.name_of(row.violation)}"
      on.click={on.test(Question { kind: row.violation.kind, address: target.text() })}
    >
      "Test this address"
    </button>
  }
}
