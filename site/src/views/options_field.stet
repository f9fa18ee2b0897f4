// The field in which she lists a setting's options.
import widgets/combobox
import ../entry { Entry, not_to_repeat }
import ../kit { Setting }
import ../pending
import ../session
import ../wording

pub view OptionsField(setting: Setting, ...div) {
  var entry = Entry()

  // Each has a live value of its own, so that a key doesn't draw every chip again.
  live unfinished = @entry.unfinished
  live is_correcting = @entry.is_correcting()
  live labels = @unfinished else setting.options.map(option => option.label)

  // The field announces "Added" unless it finds what she typed among these, where it ignores case.
  // That would also keep her from correcting an option's case.
  live known = if @is_correcting { [] } else { not_to_repeat(setting, @labels) }

  fn change(chips: List<combobox.Option>) {
    may_ask = not session.progress.captured().is_empty()
    waits = @entry.list(chips.map(chip => chip.label), setting, may_ask)
    if not waits { finish() }
  }

  fn finish() {
    finished = @entry.finish() else return
    session.edit_kit(kit => kit.set_options(setting.id, finished))
  }

  // The field hands over its text when she presses Enter or leaves, but reports no change if that's
  // already listed. So both of those wait for it, and then finish the list themselves.
  fn enter(key: KeyEvent) {
    // Or else the key would go on to press a button of the question.
    if @unfinished is not none { key.prevent_default() }
    if not @entry.is_handed_over() { await next_draw() }
    finish()
  }

  // If she leaves by a press, the field keeps its text until she lets go.
  action leave() {
    restart if running

    pending.mark_entry_ending(true)
    on_exit(() => pending.mark_entry_ending(false))
    await until @entry.is_handed_over()
    finish()
  }

  <div
    on.beforeinput={@entry.begin_typing()}
    on.input={@entry.end_typing(event.text)}
    on.keyup={@entry.release_key()}
    on.focusout={leave()}
    ...
  >
    <combobox.MultiSelect
      aria-label="Options of {wording.title(setting)}"
      placeholder="Add…"
      allows_custom={true}
      options={as_chips(@known)}
      chosen={as_chips(@labels)}
      on.search={@entry.show_text(value)}
      on.change={change(value)}
      on.keydown.enter={await enter(event)}
      on.focus={leave.stop()}
    />
  </div>
}

fn as_chips(labels: [Text]) -> List<combobox.Option> {
  labels.map(label => combobox.Option { value: label, label })
}
