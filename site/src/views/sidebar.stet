// What's beside the shot: the settings that the page thinks she has, and the next few switches.
import ../commands
import ../session
import ../switches { setup_for, switches }
import ../wording
import ./tag { Tag }

const shown_ahead = 4

pub view SettingsNow() {
  <section class="panel settings-now">
    <hgroup>
      <h2>"Your settings now"</h2>
      <p>"If one is wrong, correct it, and the route starts from there."</p>
    </hgroup>
    for setting in session.kit.settings {
      now: Int? = session.progress.setup.get(setting.id)
      <label style.--hue={wording.hue(session.kit, setting.id)}>
        <span class="dotted">{wording.title(setting)}</span>
        <select
          aria-label="{wording.title(setting)} now"
          value={now}
          on.change={session.correct(setting.id, value)}
          on.keydown={commands.press_in_select(event)}
        >
          <option value="">"Not sure"</option>
          for option in setting.options { <option value={option.id}>{option.label}</option> }
        </select>
      </label>
    }
  </section>
}

pub view UpNext() {
  live ahead = session.queue.first_items(shown_ahead + 1).list()

  <section class="panel">
    <h2>"Then"</h2>
    <ol class="up-next">
      for index in 1..@ahead.size {
        <li>
          <span class="number muted">"{session.captured.size + index + 1} "</span>
          <span class="tags">
            for switch in switches(
              session.kit,
              setup_for(session.kit, @ahead[index - 1]),
              @ahead[index],
            ) {
              <Tag setting={switch.setting} labels={wording.labels(session.kit, [switch.to])}/>" "
            }
          </span>
        </li>
      }
    </ol>
  </section>
}
