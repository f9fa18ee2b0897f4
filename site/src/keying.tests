import test_tabs { BrowserTab, css, open_tab }
import ./app
import ./example { add }
import ./kit { Kit }
import ./pages { enter, file_name, instructions, keep_them, open_project, steps_project }
import ./project { Project }

with test_tabs

test "a session can be run from the keys" {
  tab = open_project()
  tab.press("d")
  tab.press("c")
  expect tab.copied() == "shop_cart_light_english.png"
  tab.press("s")
  tab.press("d")
  tab.press("enter")
  expect tab.is_visible("Shot 2 of 9")
  tab.press("control+z")
  expect tab.is_visible("Shot 2 of 10")
  tab.press("?")
  expect tab.has_text(css("dialog"), "Copy the file name")
}

test "a key that's held down ticks off one shot" {
  tab = open_project()
  tab.focus("Captured")
  for key in ["d", "enter"] {
    tab.key_down(key)
    tab.key_repeat(key)
    tab.key_up(key)
  }

  expect tab.is_visible("Shot 3 of 10")
}

test "a shot's keys do nothing on other screens" {
  tab = open_project()
  tab.press("1")
  expect tab.is_visible("Impossible combinations")
  tab.press("d")
  tab.press("3")
  expect tab.is_visible("Shot 1 of 10")
}

test "if she asks, the clipboard always has the name that's showing" {
  tab = open_project()
  tab.click("Captured")
  expect tab.copied() is none
  tab.click("Copy each name for me")
  expect tab.copied() == "shop_cart_light_english.png"
  for button in ["Captured", "Undo", "Skip", "Skip 1 shot", "Bring back 1 skipped"] {
    tab.click(button)
    expect tab.copied() == file_name(tab)
  }

  tab.click("Set up")
  enter(tab, "Kit name", "Store")
  _ = keep_them(tab)
  tab.click("Capture")
  expect tab.copied() == file_name(tab) and file_name(tab).starts_with("store_")
}

test "D and S work straight after she has corrected a setting" {
  tab = open_tab("/")
  for _ in 0..2 { tab.press("d") }
  tab.type("Device now", "Tablet")
  tablet = tab.value("Device now")
  expect tab.is_focused("Device now")
  if each(true, false) {
    tab.press("d")
    expect tab.is_visible("Shot 4 of 282")
    expect instructions(tab) == ["Switch Screen from Home to Sign in"]
    expect file_name(tab) == "aurora_sign-in_filled_light_tablet_english.png"
  } else {
    tab.press("s")
    expect tab.is_visible("Skip for now")
    tab.press("escape")
  }

  expect tab.value("Device now") == tablet
}

// A list picks the option that begins with a key, so each of a shot's keys has one here.
fn open_initials() -> BrowserTab {
  var kit = Kit()
  add(edit kit, "Screen", 2, ["Home", "Dashboard", "Search", "Cart"])
  tab = open_project(Project { kit })
  tab.type("Screen now", "Home")
  tab
}

test "a shot's key does the same wherever the focus is, even with Shift or held down" {
  set_time_limit(240s)
  (letter, has_shift) = (each("d", "s", "c"), each(false, true))
  outcomes = ["Captured", "Screen now", "Copy each name for me"].map(focused => {
    tab = open_initials()
    tab.set_clipboard("")
    tab.focus(focused)
    if has_shift { tab.key_down("shift") }
    tab.key_down(letter)
    tab.key_repeat(letter)
    tab.key_up(letter)
    outcome = (tab.stored(:unsent, "project"), tab.is_visible("Skip for now"), tab.copied())
    tab.close()
    outcome
  })

  expect outcomes.all(outcome => outcome == outcomes[0])
}

test "she can correct a setting by the keys alone" {
  set_time_limit(120s)
  tab = open_project()
  tab.press_in("Language now", "a")
  tab.press_in("Theme now", "down")
  tab.press("down")
  expect file_name(tab) == "shop_home_dark_arabic.png"
    and instructions(tab) == ["Set Screen to Home"]
}

test "a digit in a setting's list picks that option, and doesn't change the screen" {
  set_time_limit(120s)
  tab = open_project(steps_project())
  tab.press_in("Step now", "3")
  expect tab.is_visible("Nothing to switch. Take the shot.") and file_name(tab) == "shop_3.png"
}
