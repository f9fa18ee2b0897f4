// Edits that change the file names of shots that she has captured.
import test_tabs { BrowserTab, css, role }
import ./app
import ./example { add }
import ./kit { Kit }
import ./pages {
  capture_shots, enter, files_that_are, finish_run, open_project, open_shop, relabel,
}
import ./project { Project }

with test_tabs

const about_one = "This changes the file name of 1 captured shot"
const about_two = "This changes the file name of 2 captured shots"

fn question(tab: BrowserTab) -> Text { tab.texts(css("dialog h2")).join("") }

fn ticked(tab: BrowserTab) -> List<Text> {
  tab.click("Plan")
  files_that_are(tab, "Captured")
}

fn swap_first_parts(tab: BrowserTab) {
  tab.focus(css(".parts li:first-child button"))
  for key in ["space", "right", "space"] { tab.press(key) }
}

test "replacing an option doesn't tick off shots that she never took, and is one step of Undo" {
  tab = open_shop()
  relabel(tab, "Language", "English", "French")
  expect question(tab) == about_two
  tab.click("Take them again")
  tab.click("Capture")
  expect tab.is_visible("Shot 1 of 4") and tab.value("Language now") == ""
  tab.click("Undo")
  expect question(tab) == ""
  expect ticked(tab) == ["shop_home_english.png", "shop_cart_english.png"]
}

test "a file can't be kept if another shot would get its name" {
  set_time_limit(120s)
  var kit = Kit()
  add(edit kit, "Grid", 2, ["Off", "On"])
  add(edit kit, "Labels", 30, ["Off", "On"])
  tab = open_project(Project { kit })
  expect capture_shots(tab, 2) == ["off_off.png", "on_off.png"]
  tab.click("Set up")
  swap_first_parts(tab)
  expect question(tab) == about_one
  expect tab.texts(css("dialog .alert code")) == ["on_off.png"]
  expect tab.texts(css("dialog button")) == ["Cancel", "Take them again"]
  tab.click("Take them again")
  expect ticked(tab) == ["off_off.png"]
  tab.click("Capture")
  expect finish_run(tab).sorted() == ["off_on.png", "on_off.png", "on_on.png"]
}

type Edit = screen | language | kit_name | format | order

// Each of these takes her ticks out of sight for a while.
type Detour = direct | empty_setting | rule

test "unless she keeps them, the ticks are just the files that she saved under today's names" {
  set_time_limit(240s)
  tab = open_shop()
  saved = ticked(tab)
  tab.click("Set up")
  detour = each(Detour.all)
  if detour == :empty_setting { tab.click("Add a setting") }
  if detour == :rule {
    tab.click("Add a rule")
    tab.click(role(:checkbox, "English"))
    tab.click("Save the rule")
  }

  match each(Edit.all) {
    :screen => relabel(tab, "Screen", "Cart", "Basket")
    :language => relabel(tab, "Language", "English", each("French", "ENGLISH"))
    :kit_name => enter(tab, "Kit name", each("Store", "SHOP"))
    :format => tab.type("Format", ".jpg")
    :order => swap_first_parts(tab)
  }

  was_asked = question(tab) != ""
  if was_asked { tab.click("Take them again") }
  if detour == :empty_setting { tab.click("Remove Unnamed setting") }
  if detour == :rule { tab.click("Remove rule 1") }
  left = ticked(tab)
  expect left == saved.filter(name => tab.texts(css("tbody .file")).has(name))
  expect was_asked == (left != saved)
}
