import test_tabs { css, open_tab }
import ./app
import ./pages { enter, file_name, instructions, keep_them, open_project }

with test_tabs

test "a session can be run from the keys" {
  tab = open_project()
  tab.press("d")
  tab.press("c")
  expect tab.copied() == "shop_cart_light_english.png"
  tab.press("s")
  tab.press("d")
  tab.press("enter")
  expect tab.is_visible("Shot 2 of 9")
  tab.press("control+z")
  expect tab.is_visible("Shot 2 of 10")
  tab.press("?")
  expect tab.has_text(css("dialog"), "Copy the file name")
}

test "a key that's held down ticks off one shot" {
  tab = open_project()
  tab.focus("Captured")
  for key in ["d", "enter"] {
    tab.key_down(key)
    tab.key_repeat(key)
    tab.key_up(key)
  }

  expect tab.is_visible("Shot 3 of 10")
}

test "a shot's keys do nothing on other screens" {
  tab = open_project()
  tab.press("1")
  expect tab.is_visible("Impossible combinations")
  tab.press("d")
  tab.press("3")
  expect tab.is_visible("Shot 1 of 10")
}

test "if she asks, the clipboard always has the name that's showing" {
  tab = open_project()
  tab.click("Captured")
  expect tab.copied() is none
  tab.click("Copy each name for me")
  expect tab.copied() == "shop_cart_light_english.png"
  for button in ["Captured", "Undo", "Skip", "Skip 1 shot", "Bring back 1 skipped"] {
    tab.click(button)
    expect tab.copied() == file_name(tab)
  }

  tab.click("Set up")
  enter(tab, "Kit name", "Store")
  _ = keep_them(tab)
  tab.click("Capture")
  expect tab.copied() == file_name(tab) and file_name(tab).starts_with("store_")
}

test "D and S work straight after she has corrected a setting" {
  tab = open_tab("/")
  for _ in 0..2 { tab.press("d") }
  tab.type("Device now", "Tablet")
  tablet = tab.value("Device now")
  expect tab.is_focused("Device now")
  if each(true, false) {
    tab.press("d")
    expect tab.is_visible("Shot 4 of 282")
    expect instructions(tab) == ["Switch Screen from Home to Sign in"]
    expect file_name(tab) == "aurora_sign-in_filled_light_tablet_english.png"
  } else {
    tab.press("s")
    expect tab.is_visible("Skip for now")
    tab.press("escape")
  }

  expect tab.value("Device now") == tablet
}
