// The impossible combinations, and the dialog that adds or changes one.
import icons { Icon }
import widgets/dialog
import ../kit { OptionId, Rule }
import ../ruling { rule_of }
import ../session
import ../shots { ruled_out_count }
import ../wording
import ./buttons { DialogButton, OnceButton }

type Editing = new_rule | existing(Rule)

pub view RulesPanel() {
  var editing: Editing? = none

  <section class="panel" tabindex="-1">
    <hgroup>
      <h2>"Impossible combinations"</h2>
      <p>"These never appear in the checklist."</p>
    </hgroup>
    if session.kit.rules.is_empty() {
      <p class="muted">"There are none, so every combination is needed."</p>
    }
    <ul class="rules">
      for index, rule in session.kit.rules key index {
        <li>
          <Sentence rule={rule}/>
          <DialogButton
            class="ghost icon"
            aria-label="Change rule {index + 1}"
            on.press={@editing = :existing(rule)}
          >
            <Icon name={icons.pencil}/>
          </DialogButton>
          <OnceButton
            class="ghost icon"
            aria-label="Remove rule {index + 1}"
            on.press={session.remove_rule(rule)}
          >
            <Icon name={icons.trash_2}/>
          </OnceButton>
        </li>
      }
    </ul>
    <DialogButton
      class="add"
      disabled={session.kit.settings.all(it => it.options.is_empty())}
      on.press={@editing = :new_rule}
    >
      <Icon name={icons.plus}/>"Add a rule"
    </DialogButton>
    if @editing is some(editing) {
      <RuleDialog
        replaced={if editing is :existing(rule) { rule } else { none }}
        on.close={@editing = none}
      />
    }
  </section>
}

view Sentence(rule: Rule) {
  <p class="sentence">
    <span>{wording.rule(session.kit, rule)}</span>
    if ruled_out_count(session.kit, rule) is some(count) {
      <small>" Rules out {count.with_noun("combination", "combinations")}."</small>
    }
  </p>
}

view RuleDialog(replaced: Rule?, on.close) {
  var ticked: List<OptionId> = if replaced is some(rule) { rule.conditions.flatten() } else { [] }

  live rule = rule_of(session.kit, @ticked)

  fn save() {
    (ids, was) = (copy @ticked, copy replaced)
    session.edit_kit(kit => kit.put_rule(ids, replaced: was))
    on.close()
  }

  <dialog.Dialog aria-label="Impossible combination" class="rule-dialog" on.close={on.close()}>
    <form on.submit={save()}>
      <hgroup>
        <h2>"What can't go together?"</h2>
        <p>"Tick options from two or more settings. Two in the same row means either one."</p>
      </hgroup>
      for setting in session.kit.settings {
        <div
          class="choices"
          role="group"
          aria-label={wording.title(setting)}
          style.--hue={wording.hue(session.kit, setting.id)}
        >
          <b class="dotted">{wording.title(setting)}</b>
          <div>
            for option in setting.options {
              <label>
                <input
                  type="checkbox"
                  checked={@ticked.has(option.id)}
                  on.change={
                    if checked {
                      @ticked.push(option.id)
                    } else {
                      @ticked.retain(id => id != option.id)
                    }
                  }
                />
                {option.label}
              </label>
            }
          </div>
        </div>
      }
      <div class="preview" role="status">
        if @rule.conditions.is_empty() {
          <p class="muted">"Nothing is ticked yet."</p>
        } else {
          <Sentence rule={@rule}/>
        }
      </div>
      <footer>
        <button type="button" on.click={on.close()}>"Cancel"</button>
        <button class="primary" disabled={@rule.conditions.is_empty()}>"Save the rule"</button>
      </footer>
    </form>
  </dialog.Dialog>
}
