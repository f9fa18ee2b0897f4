import json
import test_tabs { css, open_tab }
import ./app
import ./pages {
  capture_shots, choose, open_file, enter, file_name, instructions, open_project, small_project,
}

with test_tabs

test "a newcomer goes from the example to the first shot of her own kit" {
  tab = open_tab("/")
  tab.click("Captured")
  tab.click("Set up your own kit")
  expect tab.is_visible("Give Screen at least one option.")
  enter(tab, "Options of Screen", "Feed")
  tab.click("Plan the run")
  tab.click("Start capturing")
  expect tab.is_visible("Shot 1 of 2") and file_name(tab) == "feed_light.png"
  expect not tab.is_visible("Set up your own kit")
}

test "her own kit is only replaced if she agrees, and Undo brings it back" {
  tab = open_project()
  tab.click("Captured")
  choose(tab, "New kit")
  tab.click("Cancel")
  expect tab.is_visible("Shot 2 of 10")
  choose(tab, "Load the example")
  tab.click("Replace it")
  expect tab.is_visible("Shot 1 of 282")
  tab.click("Undo")
  expect tab.is_visible("Shot 2 of 10")
}

test "a file takes the kit and its progress to another computer, but not her settings" {
  tab = open_project()
  _ = capture_shots(tab, 3)
  choose(tab, "Save to a file")
  expect tab.downloads()[0].name == "shop.shots.json"

  other = open_tab("/", browser: "laptop")
  open_file(other, tab.downloads()[0].body)
  expect other.is_visible("Shot 4 of 10") and instructions(other).size == 3
}

test "a file's words are respelled if a disk would refuse them, or take two for one" {
  tab = open_tab("/")
  saved = json.encode(small_project()).replace(`"light"`, `"Dark"`).replace(`"cart"`, `"../a b"`)
  open_file(tab, saved)

  // The new words are saved, so a later option can't take one of them.
  tab.click("Set up")
  enter(tab, "Options of Theme", "Light!")
  tab.click("Remove: Dark")
  tab.click("Capture")
  expect capture_shots(tab, 3)
    == ["shop_home_light_english.png", "shop_cart_light_english.png", "shop_help_light_english.png"]
  expect file_name(tab) == "shop_help_light-2_english.png"
}

test "a file that isn't a kit changes nothing" {
  tab = open_project()
  open_file(tab, `{"name": "something else"}`)
  expect tab.is_visible("That isn't a kit that this page saved, or it's damaged.")
  tab.click("Cancel")
  expect tab.is_visible("Shot 1 of 10")
}

test "unticking every shot keeps her settings, apart from the one that she was told to switch" {
  tab = open_project()
  _ = capture_shots(tab, 4)
  choose(tab, "Untick every shot")
  tab.click("Untick them")
  expect tab.is_visible("Shot 1 of 10") and file_name(tab) == "shop_help_dark_english.png"
  expect instructions(tab) == ["Set Screen to Help"]
}

test "she's told if what was saved can't be read" {
  tab = open_project()
  tab.store(:unsent, "project", "damaged")
  expect tab.has_text(css(".alert"), "can't be read")
}
