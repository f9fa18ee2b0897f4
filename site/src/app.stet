import icons { Icon }
import site
import widgets/toasts
import ./session
import ./views/capture { CaptureScreen }

const config = site.Config { base: "./" }

view Page() {
  <div class="app">
    <header class="top">
      <h1><Icon name={icons.focus}/>"Screenshot Session Guide"</h1>
      <div class="tools">
        <button class="ghost" disabled={not session.can_undo} on.click={session.take_back()}>
          <Icon name={icons.undo_2}/>"Undo"
        </button>
      </div>
    </header>
    <main><CaptureScreen/></main>
    <toasts.ToastList/>
  </div>
}
