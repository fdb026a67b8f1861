// The table with a row for each kind of resource.
import fields
import extra/data_table
import ../reader
import ../rules/kinds { Kind }
import ../rules/overview { Reach, Row, Treatment }
import ../rules/review { Review }
import ./parts { Entries, IgnoredDirective, PolicyName, Prose }
import ./wording/about_policies

data Line { kind: Kind }
Line is fields.Fields

table tone(reach: Reach) -> Literal {
  :unrestricted or :all_allowed or :any_host => "warning"
  :listed or :marked or :trusted             => "success"
  :blocked                                   => "muted"
}

pub view Resources(on.test: Kind) {
  live columns = [
    data_table.column("kind", "Resource", sortable: false, width: 164),
    data_table.column(
      "rules",
      "Governing directive and its entries",
      cell_class: "wrap",
      has_data: false,
    ),
    data_table.column(
      "reach",
      "What gets through",
      width: 148,
      cell_class: "card-top",
      has_data: false,
    ),
  ]
  live table =
    data_table.table(Kind.all.map(kind => Line { kind }), line => line.kind.name, @columns)

  <p class="lead">
    "A browser tries each row's directives in turn, and obeys only the first that the policy sets."
    if reader.policies.size > 1 { " A resource has to get through every enforced policy." }
  </p>
  <Strays/>
  <data_table.Table table={@table} label="Rules by resource" class="resources">
    view cell(line, field) {
      <Cell row={reader.rows[Int(line.kind)]} field={field} on.test={on.test(line.kind)}/>
    }
  </data_table.Table>
}

view Cell(row: Row, field: Str, on.test) {
  <div data-kind={row.kind}>
    match field {
      "kind" => {
        <strong>{row.kind.plural}</strong>
        <code class="example">{about_policies.kind_example(row.kind)}</code>
      }
      "reach" => {
        <span class="reach badge {tone(row.reach)}">{row.reach.label}</span>
        if row.kind.has_address {
          <button
            class="link"
            aria-label="Test an address for {row.kind.plural.lower_ascii()}"
            on.click={on.test()}
          >
            "Test an address"
          </button>
        }
      }
      else => {
        for index, treatment in row.treatments key index {
          <PolicyRules index={index} kind={row.kind} treatment={treatment}/>
        }
        if row.lacks_trusted_types {
          <p class="remark missing"><Prose text={about_policies.trusted_types_missing}/></p>
        }
        if row.kind == :eval and row.reach == :trusted {
          <p class="remark caveat"><Prose text={about_policies.trusted_eval_caveat}/></p>
        }
      }
    }
  </div>
}

view PolicyRules(index: Int, kind: Kind, treatment: Treatment) {
  <div class="treatment" class.alone={reader.policies.size == 1}>
    <div class="route">
      if reader.policies.size > 1 or treatment.is_report_only {
        <PolicyName index={index} is_report_only={treatment.is_report_only}/>
      }
      <Fallbacks kind={kind} treatment={treatment}/>
    </div>
    <div>
      if treatment.is_sandboxed {
        <p class="remark"><Prose text={about_policies.sandbox(kind)}/></p>
      }
      if not treatment.findings.is_empty() {
        <Entries findings={treatment.findings}/>
      } else if not treatment.is_sandboxed {
        <p class="remark"><Prose text={about_policies.lack_of_entries(kind, treatment)}/></p>
      }
      if treatment.frame_governor is some(name) {
        <p class="remark">
          <Prose text="Unless it's a picture, an object also has to get past `{name.text()}`, as a frame."/>
        </p>
      }
      for position, review in treatment.ignored key position { <IgnoredDirective review={review}/> }
    </div>
  </div>
}

// The directives that a browser looks for, as far as the one that it finds.
view Fallbacks(kind: Kind, treatment: Treatment) {
  <ol class="fallbacks">
    for name in kinds.consulted(kind, treatment.governor) {
      is_written = treatment.ignored.any(review => review.directive.name == name)
      <li class.governor={name == treatment.governor}>
        <code>{name.text()}</code>
        if name != treatment.governor {
          <small>
            if is_written { " ignored" } else { " not set" }
          </small>
        }
      </li>
    }
  </ol>
}

// The ignored directives that no row shows, such as one whose name is misspelled.
view Strays() {
  live strays = reader.reviews.flatten()
    .filter(review => review.standing != :in_force and not is_in_a_row(review))

  if not @strays.is_empty() {
    <div class="strays">
      for index, review in @strays key index { <IgnoredDirective review={review}/> }
    </div>
  }
}

fn is_in_a_row(review: Review) -> Bool {
  reader.rows.any(row => row.treatments.any(treatment => treatment.ignored.has(review)))
}
