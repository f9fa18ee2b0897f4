// The screen on which she describes her kit.
import icons { Icon }
import ../kit { Setting }
import ../screens
import ../session
import ../shots { combination_count }
import ../wording
import ./buttons { OnceButton }
import ./naming { NamingPanel }
import ./options_field { OptionsField }
import ./rules { RulesPanel }

const new_setting_seconds = 10

pub view SetupScreen() {
  if not session.progress.captured().is_empty() {
    <p class="alert primary">
      "Your captured shots stay ticked as you add or remove other options. You'll be asked before an edit changes their file names, as adding a setting does, or removing one that has one option. Removing a setting that has several unticks every shot."
    </p>
  }
  <SettingsPanel/>
  <div class="halves"><RulesPanel/><NamingPanel/></div>
  <Summary/>
}

view SettingsPanel() {
  fn add_setting() {
    session.edit_kit(kit => _ = kit.add_setting("", new_setting_seconds))
    Window.focus("setting-{session.kit.settings.size - 1}")
  }

  <section class="panel" tabindex="-1">
    <hgroup>
      <h2>"Settings"</h2>
      <p>
        "List what varies between shots. Type an option and press Enter, or paste several with commas between."
      </p>
    </hgroup>
    if session.kit.settings.is_empty() {
      <p class="empty">
        "There are no settings yet. Screen, Theme and Language are good ones to begin with."
      </p>
    } else {
      <div class="setting headings" aria-hidden="true">
        <span>"Name"</span><span>"Options"</span><span>"Time to change"</span>
      </div>
    }
    for setting in session.kit.settings { <SettingRow setting={setting}/> }
    <div class="setting last">
      <button on.click={add_setting()}><Icon name={icons.plus}/>"Add a setting"</button>
      <label for="shot-seconds" class="muted">"Time to take and save a shot"</label>
      <div class="input">
        <input
          id="shot-seconds"
          inputmode="numeric"
          value={session.kit.shot_seconds}
          on.change={session.edit_kit(kit => kit.shot_seconds = value)}
        />
        <span>"s"</span>
      </div>
    </div>
  </section>
}

view SettingRow(setting: Setting) {
  live at = session.kit.position(setting.id) else 0
  live title = wording.title(setting)

  <div class="setting" style.--hue={wording.hue(session.kit, setting.id)}>
    <div class="dotted name">
      <input
        id="setting-{@at}"
        aria-label="Name of setting {@at + 1}"
        placeholder="Such as Theme"
        value={setting.name}
        on.change={session.edit_kit(kit => kit.rename_setting(setting.id, value))}
      />
    </div>
    <OptionsField class="options" setting={setting}/>
    <div class="input">
      <input
        aria-label="Seconds to change {@title}"
        inputmode="numeric"
        value={setting.seconds}
        on.change={session.edit_kit(kit => kit.time_setting(setting.id, value))}
      />
      <span>"s"</span>
    </div>
    <OnceButton
      class="ghost icon"
      aria-label="Remove {@title}"
      on.press={session.edit_kit(kit => kit.remove_setting(setting.id))}
    >
      <Icon name={icons.trash_2}/>
    </OnceButton>
  </div>
}

view Summary() {
  <div class="summary" role="status">
    match session.readiness {
      :blocked(obstacle) => <p class="warning">{wording.obstacle(obstacle)}</p>
      :ready(checklist) => {
        all = combination_count(session.kit.settings)
        <p>
          "{all.with_noun("combination", "combinations")} − {(all - checklist.shots.size).with_commas()} impossible = "
          <b>{checklist.shots.size.with_noun("shot", "shots")}</b>
        </p>
        <button class="primary" on.click={screens.show(:plan)}>
          "Plan the run"<Icon name={icons.arrow_right}/>
        </button>
      }
    }
  </div>
}
