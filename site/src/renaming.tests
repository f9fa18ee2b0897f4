// Edits that change the file names of shots that she has captured.
import test_tabs { BrowserTab, css }
import ./app
import ./example { add }
import ./kit { Kit }
import ./pages { capture_shots, files_that_are, finish_run, open_project, open_shop, relabel }
import ./project { Project }

with test_tabs

const about_one = "This changes the file name of 1 captured shot"
const about_two = "This changes the file name of 2 captured shots"

fn question(tab: BrowserTab) -> Text { tab.texts(css("dialog h2")).join("") }

fn ticked(tab: BrowserTab) -> List<Text> {
  tab.click("Plan")
  files_that_are(tab, "Captured")
}

fn swap_first_parts(tab: BrowserTab) {
  tab.focus(css(".parts li:first-child button"))
  for key in ["space", "right", "space"] { tab.press(key) }
}

test "replacing an option doesn't tick off shots that she never took, and is one step of Undo" {
  tab = open_shop()
  relabel(tab, "Language", "English", "French")
  expect question(tab) == about_two
  tab.click("Take them again")
  tab.click("Capture")
  expect tab.is_visible("Shot 1 of 4") and tab.value("Language now") == ""
  tab.click("Undo")
  expect question(tab) == ""
  expect ticked(tab) == ["shop_home_english.png", "shop_cart_english.png"]
}

test "a file can't be kept if another shot would get its name" {
  set_time_limit(120s)
  var kit = Kit()
  add(edit kit, "Grid", 2, ["Off", "On"])
  add(edit kit, "Labels", 30, ["Off", "On"])
  tab = open_project(Project { kit })
  expect capture_shots(tab, 2) == ["off_off.png", "on_off.png"]
  tab.click("Set up")
  swap_first_parts(tab)
  expect question(tab) == about_one
  expect tab.texts(css("dialog .alert code")) == ["on_off.png"]
  expect tab.texts(css("dialog button")) == ["Cancel", "Take them again"]
  tab.click("Take them again")
  expect ticked(tab) == ["off_off.png"]
  tab.click("Capture")
  expect finish_run(tab).sorted() == ["off_on.png", "on_off.png", "on_on.png"]
}
