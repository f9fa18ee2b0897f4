// What the page asks and offers when an edit changes the file names of captured shots.
import test_tabs { BrowserTab, css, open_tab, role }
import ./app
import ./kit { Kit }
import ./pages {
  about_one, about_two, add_setting, capture_shots, dialog_heading, enter, files_that_are,
  finish_run, has_script, keep_them, open_finished_shop, open_project, open_shop, relabel, scripted,
  swap_first_parts,
}
import ./project { Project }
import ./samples { grid_kit }

with test_tabs

fn ticked(tab: BrowserTab) -> List<Text> {
  tab.click("Plan")
  files_that_are(tab, "Captured")
}

test "replacing an option doesn't tick off shots that she never took, and is one step of Undo" {
  tab = open_shop()
  relabel(tab, "Language", "English", "French")
  expect dialog_heading(tab) == about_two
  tab.click("Take them again")
  tab.click("Capture")
  expect tab.is_visible("Shot 1 of 4") and tab.value("Language now") == ""
  tab.click("Undo")
  expect dialog_heading(tab) == ""
  expect ticked(tab) == ["shop_home_english.png", "shop_cart_english.png"]
}

test "a file can't be kept if another shot would get its name" {
  set_time_limit(120s)
  tab = open_project(Project { kit: grid_kit() })
  expect capture_shots(tab, 2) == ["off_off.png", "on_off.png"]
  tab.click("Set up")
  swap_first_parts(tab)
  expect dialog_heading(tab) == about_one
  expect tab.texts(css("dialog .alert code")) == ["on_off.png"]
  expect tab.texts(css("dialog button")) == ["Cancel", "Take them again"]
  tab.click("Take them again")
  expect ticked(tab) == ["off_off.png"]
  tab.click("Capture")
  expect finish_run(tab).sorted() == ["off_on.png", "on_off.png", "on_on.png"]
}

test "the shots that she keeps stay ticked, and she gets a list of their old and new names" {
  set_time_limit(120s)
  tab = open_shop()
  relabel(tab, "Language", "English", "French")
  tab.double_click("Keep them")
  expect tab.texts(css("dialog td .name")) == [
    "shop_home_english.png", "shop_home_french.png", "shop_cart_english.png",
    "shop_cart_french.png",
  ]
  tab.click("Copy the list")
  expect tab.copied()
    == "shop_home_english.png\tshop_home_french.png\nshop_cart_english.png\tshop_cart_french.png\n"
  tab.click("Done")
  expect ticked(tab) == ["shop_home_french.png", "shop_cart_french.png"]
  tab.click("Capture")
  expect tab.is_visible("Shot 3 of 4") and tab.is_visible("Switch Language from French to")
  tab.click("Undo")
  expect ticked(tab) == ["shop_home_english.png", "shop_cart_english.png"]
}

test "the list offers a script for each system" {
  set_time_limit(120s)
  tab = open_finished_shop()
  tab.click("Set up")
  enter(tab, "Kit name", "Store")
  tab.click("Keep them")
  expect has_script(tab)
    and scripted(tab) == [
      ("shop_home_english.png", "store_home_english.png"),
      ("shop_cart_english.png", "store_cart_english.png"),
      ("shop_cart_arabic.png", "store_cart_arabic.png"),
      ("shop_home_arabic.png", "store_home_arabic.png"),
    ]
  tab.click("Script for Windows")
  file = tab.downloads()[1]
  expect file.name == "rename-pictures.ps1" and file.body.starts_with([0xef, 0xbb, 0xbf, '#'])
  expect file.body.contains("\nRename-Picture 'shop_cart_arabic.png' 'store_cart_arabic.png'\n")
}

test "after a change of format, the pictures need converting, and there's no script" {
  set_time_limit(120s)
  tab = open_finished_shop()
  tab.click("Set up")
  tab.type("Format", ".jpg")
  tab.click("Keep them")
  expect not has_script(tab) and tab.has_text(css("dialog"), "the pictures need converting")
  expect dialog_heading(tab) == "Convert 4 files in your folder"
}

test "just the shots whose names change are counted and taken again" {
  tab = open_shop()
  tab.click("Set up")
  tab.type("Format", ".jpg")
  expect dialog_heading(tab) == about_two
  tab.click("Cancel")
  relabel(tab, "Screen", "Cart", "Basket")
  expect dialog_heading(tab) == about_one
  tab.click("Take them again")
  expect ticked(tab) == ["shop_home_english.png"]
}

test "she can keep her shots when a setting is added, and when it's removed with one option" {
  set_time_limit(120s)
  tab = open_shop()
  add_setting(tab, "Device")
  enter(tab, "Options of Device", "Phone")
  expect dialog_heading(tab) == about_two and tab.texts(css("dialog b")) == ["Device: Phone"]
  expect keep_them(tab)[0] == "shop_home_english.png\tshop_home_english_phone.png"
  expect ticked(tab) == ["shop_home_english_phone.png", "shop_cart_english_phone.png"]
  tab.click("Capture")
  expect tab.is_visible("Shot 3 of 4")
  tab.click("Set up")
  if each(false, true) {
    enter(tab, "Options of Device", "Tablet")
    tab.click("Capture")
    expect tab.is_visible("Shot 3 of 8")
    for label in ["Set up", "Remove Device", "Capture"] { tab.click(label) }
    expect tab.is_visible("Shot 1 of 4")
  } else {
    tab.click("Remove Device")
    expect dialog_heading(tab) == about_two and keep_them(tab).size == 2
    expect ticked(tab) == ["shop_home_english.png", "shop_cart_english.png"]
    tab.click("Capture")
    expect tab.is_visible("Shot 3 of 4")
  }
}

test "her captured and skipped shots had the first of the options that she pastes" {
  set_time_limit(120s)
  tab = open_shop()
  for label in ["Skip", "Skip 1 shot"] { tab.click(label) }
  for name in ["Theme", "Device"] { add_setting(tab, name) }
  tab.paste("Options of Device", "Phone, Tablet, Watch")
  expect dialog_heading(tab) == about_two and tab.texts(css("dialog b")) == ["Device: Phone"]
  _ = keep_them(tab)
  enter(tab, "Options of Theme", "Light")
  _ = keep_them(tab)
  expect ticked(tab) == ["shop_home_english_light_phone.png", "shop_cart_english_light_phone.png"]
  expect files_that_are(tab, "Skipped") == ["shop_cart_arabic_light_phone.png"]
  expect files_that_are(tab, "To take").size == 9
}

test "her shots had the first of the options that she types" {
  set_time_limit(120s)
  tab = open_finished_shop()
  add_setting(tab, "Theme")
  (text, count) = each(("Light, Dark", 8), ("Light,Dark", 8), ("Light, Dark, Contrast", 12))
  enter(tab, "Options of Theme", text)
  expect tab.texts(css("dialog b")) == ["Theme: Light"]
  _ = keep_them(tab)
  expect ticked(tab).size == 4 and ticked(tab).all(name => name.ends_with("_light.png"))
  expect tab.count(css("tbody .file")) == count
}

test "ticks that a new setting took away don't come back under another name" {
  tab = open_shop()
  add_setting(tab, "Device")
  enter(tab, "Options of Device", "Phone")
  tab.click("Take them again")
  relabel(tab, "Language", "English", "French")
  tab.click("Remove Device")
  expect ticked(tab) == []
}

test "a question goes if another tab changes the project" {
  tab = open_shop()
  relabel(tab, "Language", "English", "French")
  open_tab("/").click("Captured")
  expect dialog_heading(tab) == "" and tab.is_visible("English") and ticked(tab).size == 3
}

type Edit = screen | language | kit_name | format | order | label_case | name_case

fn make(tab: BrowserTab, change: Edit) {
  match change {
    :screen => relabel(tab, "Screen", "Cart", "Basket")
    :language => relabel(tab, "Language", "English", "French")
    :kit_name => enter(tab, "Kit name", "Store")
    :format => tab.type("Format", ".jpg")
    :order => swap_first_parts(tab)
    :label_case => relabel(tab, "Language", "English", "ENGLISH")
    :name_case => enter(tab, "Kit name", "SHOP")
  }
}

test "Cancel and Escape change nothing, and each field shows its old value" {
  set_time_limit(240s)
  tab = open_shop()
  saved = tab.stored(:unsent, "project")
  tab.click("Set up")
  make(tab, each(Edit.language, Edit.kit_name, Edit.format, Edit.order))
  expect dialog_heading(tab) == about_two
  if each(false, true) { tab.click("Cancel") } else { tab.press("escape") }
  expect dialog_heading(tab) == "" and tab.stored(:unsent, "project") == saved
  expect tab.is_visible("English") and tab.value("Options of Language") == ""
  expect tab.value("Kit name") == "Shop" and tab.value("Format") == "png"
  expect tab.texts(css(".parts .dotted")) == ["Screen", "Language"]
}

// Each of these takes her ticks out of sight for a while.
type Detour = direct | empty_setting | rule

test "unless she keeps them, the ticks are just the files that she saved under today's names" {
  set_time_limit(240s)
  tab = open_shop()
  saved = ticked(tab)
  tab.click("Set up")
  detour = each(Detour.all)
  if detour == :empty_setting { tab.click("Add a setting") }
  if detour == :rule {
    tab.click("Add a rule")
    tab.click(role(:checkbox, "English"))
    tab.click("Save the rule")
  }

  make(tab, each(Edit.all))
  was_asked = dialog_heading(tab) != ""
  if was_asked { tab.click("Take them again") }
  if detour == :empty_setting { tab.click("Remove Unnamed setting") }
  if detour == :rule { tab.click("Remove rule 1") }
  left = ticked(tab)
  expect left == saved.filter(name => tab.texts(css("tbody .file")).has(name))
  expect was_asked == (left != saved)
}
