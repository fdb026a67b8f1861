// The form that describes a request.
import ../rules/kinds { Kind }
import ../tester { Question, set_question }

pub view QuestionForm() {
  <div class="request">
    <label>
      "Kind"
      <select
        value={tester.question.kind}
        on.change={set_question(Question { ..tester.question, kind: value })}
      >
        for kind in Kind.all if kind.has_address {
          <option value={kind.name}>{kind.plural}</option>
        }
      </select>
    </label>
    <label>
      "Resource address"
      <input
        id="resource"
        class="code"
        inputmode="url"
        spellcheck="false"
        autocapitalize="off"
        value={tester.question.address}
        on.input={set_question(Question { ..tester.question, address: value })}
      />
    </label>
  </div>
  <Circumstances/>
}

view Circumstances() {
  live is_script = tester.question.kind == :script
  live can_have_nonce = tester.question.kind is :script | :style

  <div class="circumstances">
    if @can_have_nonce and tester.governing_entries.any(entry => entry is :nonce(_)) {
      <Attribute
        label="Its nonce"
        text={tester.question.nonce}
        on.typed={set_question(Question { ..tester.question, nonce: value })}
      />
    }
    if @is_script and tester.governing_entries.any(entry => entry is :hash(_)) {
      <Attribute
        label="Its integrity"
        text={tester.question.integrity}
        on.typed={set_question(Question { ..tester.question, integrity: value })}
      />
    }
    if @is_script and tester.governing_entries.has(:keyword(:strict_dynamic)) {
      <label>
        <input
          type="checkbox"
          checked={tester.question.is_added_by_script}
          on.change={set_question(Question { ..tester.question, is_added_by_script: checked })}
        />
        "Added by a running script"
      </label>
    }
    if tester.can_redirect {
      <label>
        <input
          type="checkbox"
          checked={tester.question.is_redirected}
          on.change={set_question(Question { ..tester.question, is_redirected: checked })}
        />
        "Reached by a redirect"
      </label>
    }
  </div>
}

view Attribute(label: Str, text: Text, on.typed: Text) {
  <label class="attribute">
    {label}
    <input
      class="code"
      placeholder="none"
      spellcheck="false"
      autocapitalize="off"
      value={text}
      on.input={on.typed(value)}
    />
  </label>
}
