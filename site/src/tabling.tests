import csv
import test_tabs { BrowserTab, css, wait }
import ./app
import ./pages { capture_shots, enter, file_name, instructions, open_project }

with test_tabs

// She has taken two shots and skipped the third.
fn open_table() -> BrowserTab {
  tab = open_project()
  _ = capture_shots(tab, 2)
  tab.click("Skip")
  tab.click("Skip 1 shot")
  tab.click("Plan")
  tab
}

test "the table has every shot once, in the order of the run, with its status" {
  tab = open_table()
  expect tab.texts(css("tbody tr:nth-child(2) td"))
    == ["2", "Captured", "Cart", "Light", "English", "shop_cart_light_english.png", "Retake"]
  expect tab.texts(css("tbody .badge"))
    == List<Text>.filled(2, "Captured") + List<Text>.filled(7, "To take") + ["Skipped"]
  names = tab.texts(css("tbody .file"))
  tab.click("Capture")
  expect capture_shots(tab, 7) == names[2..9] and names[9] == "shop_help_light_english.png"
}

test "a shot that a shortened run leaves out is marked so" {
  tab = open_project()
  tab.click("Plan")
  tab.click("Every pair")
  expect tab.texts(css("tbody .badge"))
    == List<Text>.filled(6, "To take") + List<Text>.filled(4, "Not in this run")
}

test "a shot that's to be retaken is reached from the settings that she has" {
  tab = open_table()
  tab.click("Retake shop_home_light_english.png")
  tab.click("Capture")
  expect tab.is_visible("Shot 2 of 9") and file_name(tab) == "shop_home_light_english.png"

  // She had been told to switch the theme to Dark.
  expect instructions(tab) == ["Set Theme to Light", "Switch Screen from Cart to Home"]
}

test "the search finds shots by their options" {
  tab = open_table()
  tab.type(css("input[type=search]"), "arabic cart")
  wait(1s)
  expect tab.texts(css("tbody .file")).sorted()
    == ["shop_cart_dark_arabic.png", "shop_cart_light_arabic.png"]
}

test "the download has the table's rows" {
  tab = open_table()
  tab.click("Download CSV")
  lines = csv.rows(tab.downloads()[0].text().replace("\u{feff}", ""), ',')
  expect lines.size == 11
  expect lines[0] == ["Step", "Status", "File name", "Screen", "Theme", "Language"]
  expect lines[1] == ["1", "Captured", "shop_home_light_english.png", "Home", "Light", "English"]
  expect lines[10] == ["", "Skipped", "shop_help_light_english.png", "Help", "Light", "English"]
}

test "a retake comes up in a shortened run, even if no pair needs it and the time has gone" {
  for goal in ["Every pair", "A time limit"] {
    tab = open_project()
    _ = capture_shots(tab, 10)
    tab.click("Plan")
    enter(tab, "Minutes", "1")
    tab.click(goal)
    tab.click("Retake shop_home_dark_english.png")
    tab.click("Capture")
    expect capture_shots(tab, 1) == ["shop_home_dark_english.png"]
      and tab.is_visible("That's a wrap")
    tab.close()
  }
}
