import icons { Icon }
import site
import widgets/tabs
import widgets/toasts
import widgets/tooltips
import ./screens { Screen }
import ./session
import ./views/capture { CaptureScreen }
import ./views/folder { FolderScreen }
import ./views/planning { PlanScreen }
import ./views/setup { SetupScreen }
import ./wording

const config = site.Config { base: "./" }

view Page() {
  <div class="app">
    <header class="top">
      <h1><Icon name={icons.focus}/>"Screenshot Session Guide"</h1>
      <tabs.Tabs
        id="screens"
        aria-label="Steps"
        items={Screen.all}
        selected={screens.current}
        on.select={screens.show(value)}
      >
        view label(screen) { {screen.title} }
      </tabs.Tabs>
      <div class="tools">
        <button class="ghost" disabled={not session.can_undo} on.click={session.take_back()}>
          <Icon name={icons.undo_2}/>"Undo"
        </button>
      </div>
    </header>
    <main>
      <tabs.Panel id="screens" class="screen"><CurrentScreen/></tabs.Panel>
    </main>
    <toasts.ToastList/>
    <tooltips.Tooltips/>
  </div>
}

view CurrentScreen() {
  match (screens.current, session.readiness) {
    (:setup, _) => <SetupScreen/>
    (:plan, :ready(checklist)) => <PlanScreen checklist={checklist}/>
    (:capture, :ready(checklist)) => <CaptureScreen checklist={checklist}/>
    (:folder, :ready(checklist)) => <FolderScreen checklist={checklist}/>
    (_, :blocked(obstacle)) => <div class="panel empty">
      <h2>"There's no checklist yet"</h2>
      <p>{wording.obstacle(obstacle)}</p>
      <button class="primary" on.click={screens.show(:setup)}>"Go to the settings"</button>
    </div>
  }
}
