// The keyboard's shortcuts.
import widgets/shortcuts { Command }
import ./screens { Screen }
import ./session
import ./shooting

pub type Action = capture | skip | copy_name | undo | show(Screen) | help

pub var shows_help = false
var listener = shortcuts.Listener()

const for_a_shot: List<Command<Action>> = [
  Command { id: Action.capture, label: "Captured", keys: "d" },
  Command { id: Action.skip, label: "Skip", keys: "s" },
  Command { id: Action.copy_name, label: "Copy the file name", keys: "c" },
]

const for_anywhere: List<Command<Action>> = [
  Command { id: Action.undo, label: "Undo", keys: "mod+z" },
  Command { id: Action.help, label: "Show these keys", keys: "?" },
].list()
  + Screen.all.map(screen => Command {
    id: Action.show(screen),
    label: screen.title,
    keys: "{Int(screen) + 1}",
  })

pub const all = for_a_shot + for_anywhere

pub fn press(key: KeyEvent) {
  // A key that's held would tick off shots that she hasn't seen.
  if key.repeat { return }
  available = if screens.current == :capture { all } else { for_anywhere }
  match @listener.press(key, available) else return {
    :capture => shooting.capture()
    :skip => shooting.ask_to_skip()
    :copy_name => shooting.copy_name()
    :undo => session.take_back()
    :show(screen) => screens.show(screen)
    :help => show_help(true)
  }
}

// A select counts as a text field, and picks the option that begins with a letter. It mustn't get a
// shot's key, even one that's held down or has Shift, or she'd change a setting unawares.
pub fn press_in_select(key: KeyEvent) {
  letter = shortcuts.keys_of(KeyEvent { ..key, shift: false })
  if not for_a_shot.any(command => letter == command.keys) { return }
  key.prevent_default()
  key.stop_propagation()
  press(KeyEvent { ..key, in_text_field: false })
}

pub fn show_help(is_shown: Bool) { @shows_help = is_shown }
