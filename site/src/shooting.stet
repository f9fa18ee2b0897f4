// What she can do with the shot that's up, whether by a button or by a key.
import storage
import widgets/toasts
import ./session
import ./shots { Shot }
import ./switches { Switch }

live copying = storage.slot("copies-by-itself", false)
pub live copies_by_itself = @copying.value

// The name that has just been copied, for as long as the button says so.
pub var copied_name = ""

// The shot that the dialog is asking about.
var asked: Shot? = none
pub live skipping = if @asked == session.queue.first() { @asked } else { none }

pub fn copy_by_itself(is_on: Bool) { @copying.set(is_on) }

pub action copy_name() {
  restart if running

  name = session.namer.name(session.queue.first() else return)
  if await Clipboard.write(name) {
    @copied_name = name
    await sleep(2s)
  } else {
    toasts.show(
      "This browser wouldn't copy the name. Select it and copy it yourself.",
      kind: :warning,
    )
  }

  @copied_name = ""
}

pub fn capture() { session.capture(session.queue.first() else return) }

pub fn ask_to_skip() { @asked = session.queue.first() }

pub fn stop_asking() { @asked = none }

pub fn skip(shots: List<Shot>, made: List<Switch>) {
  @asked = none
  session.skip(shots, made)
}
