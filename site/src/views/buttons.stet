// Buttons that refuse a click that wasn't meant for them.
import ../pending

// This is for a button that opens a dialog on Set up. Its click may have raised a question, which
// the dialog would cover.
pub view DialogButton(children: view(), on.press, ...button) {
  <button on.click={if pending.allows(:open_dialog) { on.press() }} ...>children()</button>
}
