// The verdict on a request, and how each policy came to it.
import fields
import icons { Icon }
import extra/data_table
import ../reader
import ../rules/kinds
import ../rules/pattern { Part }
import ../rules/trial { Comparison, Hearing, Trial }
import ../rules/upgrade { Transport }
import ../tester
import ./parts { PolicyName, Prose, Warning }
import ./suggestion { Suggestion }
import ./wording/about_inputs
import ./wording/about_verdicts

pub view Answer() {
  <div role="status">
    match tester.answer {
      :needs_site => <p class="empty">
        "Give your site's address first, since the answer depends on it."
      </p>
      :needs_address(:blank) => <p class="empty">
        "Type a whole address, or a path on your site such as /app.js."
      </p>
      :needs_address(error) => <Warning text={about_inputs.address_error(error)}/>
      :exempt(reason) => <p class="alert">
        <span><Prose text={about_verdicts.exemption(reason)}/></span>
      </p>
      :tried(held) => <Verdict held={held}/>
    }
  </div>
  if tester.answer is :tried(held) {
    for index, hearings in held.hearings key index {
      <Working index={index} hearings={hearings} transport={held.transport}/>
    }
  }
}

view Verdict(held: Trial) {
  live has_objection = held.transport == :mixed_content or held.has_refusal()

  <div class="verdict" class.doubtful={@has_objection} class.blocked={not held.blockers.is_empty()}>
    <h2>
      if @has_objection {
        <Icon name={icons.shield_alert}/>
      } else {
        <Icon name={icons.shield_check}/>
      }
      {about_verdicts.headline(held)}
    </h2>
    <dl>
      for part in Part.all {
        <div>
          <dt>{part.label}</dt><dd><code>{about_verdicts.actual(held.sent.target, part)}</code></dd>
        </div>
      }
    </dl>
    if about_verdicts.both_ways(held) is some(remark) { <p>{remark}</p> }
    if about_verdicts.transport(held.transport) is some(remark) { <p><Prose text={remark}/></p> }
    if held.sent.is_redirected {
      <p>
        "Paths aren't compared after a redirect. The address that redirects here has to be allowed too."
      </p>
    }
  </div>
}

view Working(index: Int, hearings: [Hearing], transport: Transport) {
  <section class="working">
    for hearing in hearings key hearing.request.kind {
      way = about_verdicts.tested_as(hearing.way)
      <header>
        <h3>
          <PolicyName index={index} is_report_only={hearing.is_report_only}/>
          if hearing.ruling.allows {
            " allows it{way}"
          } else if hearing.is_report_only {
            " reports it{way}"
          } else {
            " blocks it{way}"
          }
        </h3>
        <Chain hearing={hearing}/>
      </header>
      <p class="reason"><Prose text={about_verdicts.ruling(hearing)}/></p>
      for position, clue in hearing.clues key position {
        <p class="clue">
          <Icon name={icons.lightbulb}/>
          <span><Prose text={about_verdicts.clue(clue, hearing.request)}/></span>
        </p>
      }
      if hearing.ruling is :listed | :not_listed and not hearing.comparisons.is_empty() {
        <Comparisons comparisons={hearing.comparisons} label="Entries of policy {index + 1}{way}"/>
      }
    }
    if reader.policies.get(index) is some(policy) {
      <Suggestion policy={policy} hearings={hearings} transport={transport}/>
    }
  </section>
}

// The directives that a browser looks for, as far as the one that it finds.
view Chain(hearing: Hearing) {
  <p class="chain">
    for name in kinds.consulted(hearing.request.kind, hearing.governor?.name) {
      if name == hearing.governor?.name {
        <code class="governor">{name.text()}</code>
      } else {
        <s><code>{name.text()}</code></s> " → "
      }
    }
    if hearing.governor is none { "no directive" }
  </p>
}

data Line { position: Int, comparison: Comparison }
Line is fields.Fields

view Comparisons(comparisons: [Comparison], label: Str) {
  live columns = [
    data_table.column("entry", "Entry", cell_class: "wrap", has_data: false),
    data_table.column("scheme", "Scheme", width: 130, cell_class: "wrap", has_data: false),
    data_table.column("host", "Host", cell_class: "wrap", has_data: false),
    data_table.column("port", "Port", width: 100, cell_class: "wrap", has_data: false),
    data_table.column("path", "Path", width: 150, cell_class: "wrap", has_data: false),
  ]
  live lines = List.filled_by(comparisons.size, position => Line {
    position,
    comparison: comparisons[position],
  })

  live table = data_table.table(@lines, line => "{line.position}", @columns, is_paged: false)

  <data_table.Table table={@table} label={label} class="comparisons">
    view cell(line, field) {
      if Part.from_name(field) is some(part) {
        <Check comparison={line.comparison} part={part}/>
      } else {
        <code class="source" class.matching={line.comparison.failed.is_empty()}>
          {line.comparison.entry}
        </code>
      }
    }
  </data_table.Table>
}

view Check(comparison: Comparison, part: Part) {
  live has_failed = comparison.failed.has(part)

  <span class="check" class.failed={@has_failed}>
    <b role="img" aria-label={if @has_failed { "Fails" } else { "Passes" }}>
      if @has_failed { "✗" } else { "✓" }
    </b>
    " {about_verdicts.wanted(comparison.pattern, part)}"
  </span>
}
