// Which of the page's screens is showing.
import json { Json }
import storage
import ./pending

pub table Screen | title: Str {
  setup          | "Set up"
  plan           | "Plan"
  capture        | "Capture"
  folder         | "Check folder"
}

pub Screen is Json

// Each tab has its own, so she can keep the plan open beside the shot.
live chosen = storage.slot("screen", Screen.capture, area: :session)
pub live current = @chosen.value

pub fn show(screen: Screen) {
  if pending.allows(:change_screen) { @chosen.set(screen) }
}
