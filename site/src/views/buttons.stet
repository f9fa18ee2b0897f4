// Buttons that refuse a click that wasn't meant for them.
import ../pending

// This ignores the second half of a double click, which would act on something that she hasn't
// seen, such as the next shot, or the row or the button that has taken this one's place.
pub view OnceButton(children: view(), on.press, ...button) {
  <button on.click={if event.click_count < 2 { on.press() }} ...>
    children()
  </button>
}

// This is for a button that opens a dialog on Set up. Its click may have raised a question, which
// the dialog would cover.
pub view DialogButton(children: view(), on.press, ...button) {
  <button on.click={if pending.allows(:open_dialog) { on.press() }} ...>
    children()
  </button>
}
