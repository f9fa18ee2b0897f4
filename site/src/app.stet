import icons { Icon }
import site
import widgets/dialog
import widgets/shortcuts
import widgets/tabs
import widgets/toasts
import widgets/tooltips
import ./commands
import ./screens { Screen }
import ./session
import ./views/capture { CaptureScreen }
import ./views/folder { FolderScreen }
import ./views/kit_menu { KitMenu, Welcome }
import ./views/planning { PlanScreen }
import ./views/renames { RenameDialogs }
import ./views/setup { SetupScreen }
import ./wording

const config = site.Config { base: "./" }

view Page() {
  <div class="app" on.keydown={commands.press(event)}>
    <header class="top">
      <h1><Icon name={icons.focus}/>"Screenshot Session Guide"</h1>
      <tabs.Tabs
        id="screens"
        aria-label="Steps"
        items={Screen.all}
        selected={screens.current}
        on.select={screens.show(value)}
      >
        view label(screen) { {screen.title} }
      </tabs.Tabs>
      <div class="tools">
        <button class="ghost" disabled={not session.can_undo} on.click={session.take_back()}>
          <Icon name={icons.undo_2}/>"Undo"
        </button>
        <KitMenu/>
        <button
          class="ghost icon wide-only"
          aria-label="Keyboard shortcuts"
          data-tip="Keyboard shortcuts"
          on.click={commands.show_help(true)}
        >
          <Icon name={icons.keyboard}/>
        </button>
      </div>
    </header>
    <main>
      <tabs.Panel id="screens" class="screen">
        if session.is_unreadable {
          <p class="alert warning">
            "The kit that this browser had saved can't be read, so this is the example. If you saved yours to a file, open it from the Kit menu."
          </p>
        } else if session.project.is_example and screens.current == :capture {
          <Welcome/>
        }
        <CurrentScreen/>
      </tabs.Panel>
    </main>
    if commands.shows_help { <Help/> }
    <RenameDialogs/>
    <dialog.ConfirmDialog/>
    <toasts.ToastList/>
    <tooltips.Tooltips/>
  </div>
}

view CurrentScreen() {
  match (screens.current, session.readiness) {
    (:setup, _) => <SetupScreen/>
    (:plan, :ready(checklist)) => <PlanScreen checklist={checklist}/>
    (:capture, :ready(checklist)) => <CaptureScreen checklist={checklist}/>
    (:folder, :ready(checklist)) => <FolderScreen checklist={checklist}/>
    (_, :blocked(obstacle)) => <div class="panel empty">
      <h2>"There's no checklist yet"</h2>
      <p>{wording.obstacle(obstacle)}</p>
      <button class="primary" on.click={screens.show(:setup)}>"Go to the settings"</button>
    </div>
  }
}

view Help() {
  <dialog.Dialog aria-label="Keys" on.close={commands.show_help(false)}>
    <h2>"Keys"</h2>
    <shortcuts.Sheet commands={commands.all}/>
    <footer><button on.click={commands.show_help(false)}>"Close"</button></footer>
  </dialog.Dialog>
}
