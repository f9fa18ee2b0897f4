// The screen on which she describes her kit.
import icons { Icon }
import unicode
import widgets/combobox
import ../kit { Setting }
import ../screens
import ../session
import ../shots { combination_count }
import ../wording
import ./naming { NamingPanel }
import ./rules { RulesPanel }

const new_setting_seconds = 10

pub view SetupScreen() {
  if not session.progress.captured().is_empty() {
    <p class="alert primary">
      "Your captured shots stay ticked as you add or remove other options. You'll be asked before an edit changes their file names, as adding a setting does, or removing one that has one option. Removing a setting that has several unticks every shot."
    </p>
  }
  <SettingsPanel/>
  <div class="halves"><RulesPanel/><NamingPanel/></div>
  <Summary/>
}

view SettingsPanel() {
  fn add_setting() {
    session.edit_kit(kit => _ = kit.add_setting("", new_setting_seconds))
    Window.focus("setting-{session.kit.settings.size - 1}")
  }

  <section class="panel" tabindex="-1">
    <hgroup>
      <h2>"Settings"</h2>
      <p>
        "List what varies between shots. Type an option and press Enter, or paste several with commas between."
      </p>
    </hgroup>
    if session.kit.settings.is_empty() {
      <p class="empty">
        "There are no settings yet. Screen, Theme and Language are good ones to begin with."
      </p>
    } else {
      <div class="setting headings" aria-hidden="true">
        <span>"Name"</span><span>"Options"</span><span>"Time to change"</span>
      </div>
    }
    for setting in session.kit.settings { <SettingRow setting={setting}/> }
    <div class="setting last">
      <button on.click={add_setting()}><Icon name={icons.plus}/>"Add a setting"</button>
      <label for="shot-seconds" class="muted">"Time to take and save a shot"</label>
      <div class="input">
        <input
          id="shot-seconds"
          inputmode="numeric"
          value={session.kit.shot_seconds}
          on.change={session.edit_kit(kit => kit.shot_seconds = value)}
        />
        <span>"s"</span>
      </div>
    </div>
  </section>
}

view SettingRow(setting: Setting) {
  live at = session.kit.position(setting.id) else 0
  live title = wording.title(setting)

  <div class="setting" style.--hue={wording.hue(session.kit, setting.id)}>
    <div class="dotted name">
      <input
        id="setting-{@at}"
        aria-label="Name of setting {@at + 1}"
        placeholder="Such as Theme"
        value={setting.name}
        on.change={session.edit_kit(kit => kit.rename_setting(setting.id, value))}
      />
    </div>
    <OptionsField setting={setting}/>
    <div class="input">
      <input
        aria-label="Seconds to change {@title}"
        inputmode="numeric"
        value={setting.seconds}
        on.change={session.edit_kit(kit => kit.time_setting(setting.id, value))}
      />
      <span>"s"</span>
    </div>
    <button
      class="ghost icon"
      aria-label="Remove {@title}"
      on.click={
        if event.click_count < 2 { session.edit_kit(kit => kit.remove_setting(setting.id)) }
      }
    >
      <Icon name={icons.trash_2}/>
    </button>
  </div>
}

view OptionsField(setting: Setting) {
  // What's in the field after its chips.
  var text = ""

  // The field only fills itself when she begins to correct an option, and empties itself when she's
  // done. Her own typing, which `on.input` hears just afterward, does neither, unless it's a comma
  // or the like, which the field doesn't keep.
  var is_correcting = false
  var was_correcting = false

  // A list that she's partway through typing, which the kit doesn't have yet.
  var unfinished: List<Text>? = none
  var is_typing = false

  live chips = (@unfinished else setting.options.map(option => option.label)).map(
    label => combobox.Option { value: label, label }
  )

  // A question at a comma would take her next keys, and a correction depends on the whole list. So
  // those wait for its end, and are then one edit, as if she had pasted it.
  fn change(labels: List<Text>) {
    may_ask = not session.progress.captured().is_empty()
    corrects = setting.options.any(option => not labels.has(option.label))
    is_waiting = @unfinished is not none
    @unfinished = labels
    if not (@is_typing and (may_ask or corrects or is_waiting)) { finish() }
  }

  fn finish() {
    labels = @unfinished.take() else return
    session.edit_kit(kit => kit.set_options(setting.id, labels))
  }

  // If she leaves by a press, the field keeps its last entry until she lets go. It then empties
  // itself, but only reports a change if that entry makes one.
  action leave() {
    restart if running

    session.mark_entry_ending(true)
    on_exit(() => session.mark_entry_ending(false))
    await until @text.is_empty() and not @is_correcting
    finish()
  }

  <div
    class="options"
    on.beforeinput={@is_typing = true}
    on.input={
      @is_typing = false
      @is_correcting = @was_correcting and @text.contains(event.text)
    }
    on.keyup={@is_typing = false}
    on.keydown.enter={
      // Or else it would go on to press a button of the question.
      if @unfinished is not none { event.prevent_default() }
      finish()
    }
    on.focusout={leave()}
  >
    // It announces "Added" unless it finds what she typed among `options`, where it ignores case.
    // That would also keep her from correcting an option's case.
    <combobox.MultiSelect
      aria-label="Options of {wording.title(setting)}"
      placeholder="Add…"
      allows_custom={true}
      options={if @is_correcting { [] } else { not_to_repeat(setting, @chips) }}
      chosen={@chips}
      on.focus={leave.stop()}
      on.search={
        @text = value
        (@was_correcting, @is_correcting) = (@is_correcting, not value.is_empty())
      }
      // It keeps an Enter that ends some text, and reports no change if that's already listed.
      on.keydown.enter={
        await next_draw()
        finish()
      }
      on.change={
        (@was_correcting, @is_correcting) = (false, false)
        change(value.map(chip => chip.label))
      }
    />
  </div>
}

// The chips that the field may drop a repeat of, in any case, without changing what the whole list
// means. Partway through a correction, a repeat could still be its new label, or its old one.
fn not_to_repeat(setting: Setting, chips: [combobox.Option]) -> List<combobox.Option> {
  labels = Set.of(chips.map(chip => chip.label))
  corrected = setting.options.first_where(option => not labels.has(option.label)) else return chips
  if chips.size < setting.options.size { return [] }
  chips.filter(chip => unicode.name_key(chip.label) != unicode.name_key(corrected.label))
}

view Summary() {
  <div class="summary" role="status">
    match session.readiness {
      :blocked(obstacle) => <p class="warning">{wording.obstacle(obstacle)}</p>
      :ready(checklist) => {
        all = combination_count(session.kit.settings)
        <p>
          "{all.with_noun("combination", "combinations")} − {(all - checklist.shots.size).with_commas()} impossible = "
          <b>{checklist.shots.size.with_noun("shot", "shots")}</b>
        </p>
        <button class="primary" on.click={screens.show(:plan)}>
          "Plan the run"<Icon name={icons.arrow_right}/>
        </button>
      }
    }
  </div>
}
