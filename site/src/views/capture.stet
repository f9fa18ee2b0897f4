// The screen that she works from: what to switch, what to call the file, and what comes next.
import icons { Icon }
import ../checklist { Checklist }
import ../screens
import ../session
import ../shooting
import ../shots { Shot }
import ../switches { Switch }
import ../wording
import ./buttons { OnceButton }
import ./pair_grid { CoveragePanel }
import ./route { RoutePanel }
import ./sidebar { SettingsNow, UpNext }
import ./skip { SkipDialog }

pub view CaptureScreen(checklist: Checklist) {
  <div class="desk">
    <section class="viewfinder dark" aria-label="This shot" tabindex="-1">
      if session.queue.first() is some(shot) {
        <NextShot shot={shot}/>
      } else {
        <Wrap/>
      }
    </section>
    <aside>
      <SettingsNow/>
      if session.queue.size > 1 { <UpNext/> }
    </aside>
  </div>
  if shooting.skipping is some(shot) { <SkipDialog shot={shot}/> }
  <RoutePanel/>
  if not session.uncovered.is_empty() { <CoveragePanel checklist={checklist}/> }
}

view Wrap() {
  live has_more = session.captured.size + session.skipped.size < session.required.size

  <div class="wrap">
    <h2>
      if session.captured.is_empty() { "There's nothing to take" } else { "That's a wrap" }
    </h2>
    <p>
      "You've captured {session.captured.size.with_commas()} of {session.required.size.with_noun("possible shot", "possible shots")}."
      if not session.uncovered.is_empty() { " The pairs that are missing are named below." }
    </p>
  </div>

  // These appear where Captured was.
  <footer>
    if not session.captured.is_empty() {
      <OnceButton class="primary" on.press={screens.show(:folder)}>"Check the folder"</OnceButton>
    }
    if @has_more {
      if session.outset.goal is :time_limit(minutes) and not session.uncovered.is_empty() {
        if session.progress.seconds_spent > 0 {
          <OnceButton on.press={session.choose_goal(:time_limit(minutes))}>
            "Another {minutes} min"
          </OnceButton>
        }
        <OnceButton on.press={session.choose_goal(:every_pair)}>"Go on to every pair"</OnceButton>
      } else {
        <OnceButton on.press={session.choose_goal(:everything)}>
          "Go on to every combination"
        </OnceButton>
      }
    }
    <BringBack/>
  </footer>
}

view BringBack() {
  if not session.skipped.is_empty() {
    <OnceButton class="ghost" on.press={session.bring_back()}>
      "Bring back {session.skipped.size.with_commas()} skipped"
    </OnceButton>
  }
}

view NextShot(shot: Shot) {
  live total = session.run.size

  <header>
    <h2>"Shot {(session.captured.size + 1).with_commas()} of {@total.with_commas()}"</h2>
    <p class="time-left">"About {wording.duration(session.timing.total(session.queue))} left"</p>
  </header>
  <progress aria-label="Shots captured" value={session.captured.size} max={@total}></progress>
  <div class="instructions" class.many={session.told.size > 2} aria-live="polite">
    for switch in session.told key (switch.setting, switch.to) { <Instruction switch={switch}/> }
    if session.told.is_empty() { <p class="no-switch">"Nothing to switch. Take the shot."</p> }
  </div>
  <FileName shot={shot}/>
  <footer>
    // A held key would tick off a shot that she hasn't seen.
    <OnceButton
      class="primary"
      on.press={shooting.capture()}
      on.keydown={if event.repeat { event.prevent_default() }}
    >
      <Icon name={icons.camera}/>"Captured"<Key letter="D"/>
    </OnceButton>
    <button on.click={shooting.ask_to_skip()}>
      <Icon name={icons.skip_forward}/>"Skip"<Key letter="S"/>
    </button>
    <BringBack/>
    <label class="auto-copy">
      <input
        type="checkbox"
        role="switch"
        checked={shooting.copies_by_itself}
        on.change={shooting.copy_by_itself(checked)}
      />
      "Copy each name for me"
    </label>
  </footer>
  <p class="afterward">
    "You can also shoot first, and name everything afterward in Check folder."
  </p>
}

view Key(letter: Str) { <kbd aria-hidden="true" data-letter={letter}></kbd> }

view Instruction(switch: Switch) {
  live from = wording.label(session.kit, switch.from)

  <p class="instruction" style.--hue={wording.hue(session.kit, switch.setting)}>
    <span class="verb">
      if @from is none { "Set " } else { "Switch " }
      <b>{wording.setting_title(session.kit, switch.setting)}</b>
      if @from is some(from) { " from {from}" }
      " to "
    </span>
    <strong>{wording.label(session.kit, switch.to) else ""}</strong>
  </p>
}

view FileName(shot: Shot) {
  live name = session.namer.name(shot)

  // Whatever brings up another shot, the clipboard has to follow, or she'd save it under the last
  // one's name.
  task copy_each_name {
    run while shooting.copies_by_itself
    restart on @name

    shooting.copy_name()
  }

  <div class="file-name">
    <code>{@name}</code>
    <button aria-label="Copy the file name" on.click={shooting.copy_name()}>
      if shooting.copied_name == @name {
        <Icon name={icons.check}/>"Copied"
      } else {
        <Icon name={icons.clipboard}/>"Copy"<Key letter="C"/>
      }
    </button>
  </div>
}
