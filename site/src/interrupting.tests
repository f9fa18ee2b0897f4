// She may have made a switch by the time that something brings up another shot.
import test_tabs { open_tab }
import ./app
import ./pages { enter, file_name, instructions, list_files, open_shop, relabel }

with test_tabs

test "a retake gives in full the setting that she was told to switch, even after a reload" {
  tab = open_shop()
  tab.click("Plan")
  tab.click("Retake shop_home_english.png")
  tab.click("Capture")
  if each(false, true) { tab.reload() }
  expect file_name(tab) == "shop_home_english.png"
  expect instructions(tab) == ["Set Language to English", "Switch Screen from Cart to Home"]
  expect tab.value("Language now") == ""
  tab.click("Captured")
  expect instructions(tab) == ["Switch Language from English to Arabic"]
}

test "a retake in another tab gives in full the setting that she was told to switch" {
  tab = open_shop()
  other = open_tab("/")
  other.click("Plan")
  other.click("Retake shop_cart_english.png")
  expect instructions(tab) == ["Set Language to English"]
}

test "taking a lost file again gives in full the setting that she was told to switch" {
  set_time_limit(120s)
  tab = open_shop()
  list_files(tab, ["shop_home_english.png"])
  tab.click("Take them again")
  tab.click("Capture")
  expect file_name(tab) == "shop_cart_english.png"
  expect instructions(tab) == ["Set Language to English"]
}

test "adding an option gives in full the setting that she was told to switch, and is one step of Undo" {
  tab = open_shop()
  tab.click("Set up")
  enter(tab, "Options of Screen", "Help")
  tab.click("Capture")
  expect file_name(tab) == "shop_help_english.png"
  expect instructions(tab) == ["Set Language to English", "Switch Screen from Cart to Help"]
  tab.click("Undo")
  expect tab.is_visible("Shot 3 of 4")
}

test "a switch that still stands is left as it is" {
  tab = open_shop()
  tab.click("Plan")
  if each(false, true) { tab.click("Every pair") }
  tab.click("Capture")
  expect instructions(tab) == ["Switch Language from English to Arabic"]
}

test "a setting that she corrects is believed" {
  tab = open_shop()
  if each(false, true) {
    tab.type("Screen now", "Home")
    expect file_name(tab) == "shop_home_arabic.png"
    expect instructions(tab) == ["Switch Language from English to Arabic"]
  } else {
    tab.type("Language now", "Arabic")
    expect file_name(tab) == "shop_cart_arabic.png"
    expect tab.is_visible("Nothing to switch. Take the shot.")
  }
}

test "a switch is given in full if its option gets another label, but not another case" {
  (label, expected) =
    each(("Hebrew", "Set Language to Hebrew"), ("ARABIC", "Switch Language from English to ARABIC"))
  tab = open_shop()
  relabel(tab, "Language", "Arabic", label)
  tab.click("Capture")
  expect tab.is_visible("Shot 3 of 4") and instructions(tab) == [expected]
}

test "her device isn't taken to follow an option's new label" {
  tab = open_shop()
  tab.type("Language now", "Arabic")
  relabel(tab, "Language", "Arabic", "Hebrew")
  tab.click("Capture")
  expect instructions(tab) == ["Set Language to Hebrew"]
}
