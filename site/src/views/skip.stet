// She often finds that a shot won't work only after she has begun switching to it. The page can't
// see how far she got, so it asks.
import widgets/dialog
import ../kit { OptionId, SettingId }
import ../session
import ../shooting
import ../shots { Shot }
import ../wording

pub view SkipDialog(shot: Shot) {
  var made = Set<SettingId>()
  var scope: OptionId? = none

  live skipped = if @scope is some(id) {
    session.progress.open_with(session.required, id)
  } else {
    [shot]
  }

  fn skip() {
    shooting.skip(@skipped, session.told.filter(switch => @made.has(switch.setting)))
  }

  <dialog.Dialog aria-label="Skip" on.close={shooting.stop_asking()}>
    <form on.submit={skip()}>
      <h2>"Skip for now"</h2>
      if not session.told.is_empty() {
        <fieldset>
          <legend>"Tick any switch that you've already made"</legend>
          for switch in session.told {
            <label>
              <input
                type="checkbox"
                checked={@made.has(switch.setting)}
                on.change={
                  if checked {
                    @made.add(switch.setting)
                  } else {
                    @made.swap_remove(switch.setting)
                  }
                }
              />
              "{wording.setting_title(session.kit, switch.setting)} is now {wording.label(session.kit, switch.to) else ""}"
            </label>
          }
        </fieldset>
      }
      <label>
        "What to skip"
        <select aria-label="What to skip" value={edit @scope}>
          <option value="">"Just this shot"</option>
          for at, setting in session.kit.settings {
            <option value={shot[at]}>
              "Everything left with {wording.title(setting)}: {setting.option(shot[at]).label}"
            </option>
          }
        </select>
        <small>"You can bring skipped shots back at any time."</small>
      </label>
      <footer>
        <button type="button" on.click={shooting.stop_asking()}>"Cancel"</button>
        <button class="primary" autofocus>"Skip {@skipped.size.with_noun("shot", "shots")}"</button>
      </footer>
    </form>
  </dialog.Dialog>
}
