import test_tabs { css }
import ./app
import ./pages { capture_shots, file_name, gap_lines, instructions, open_project }

with test_tabs

test "after a skip, the instructions start from the last shot that she took" {
  tab = open_project()
  tab.click("Captured")
  expect instructions(tab) == ["Switch Screen from Home to Cart"]
  tab.click("Skip")
  tab.click("Skip 1 shot")
  expect instructions(tab) == ["Switch Screen from Home to Help"]
  expect tab.is_visible("Shot 2 of 9")
}

test "a switch that she made before skipping counts" {
  tab = open_project()
  tab.click("Skip")
  tab.click("Language is now English")
  tab.click("Theme is now Light")
  tab.click("Screen is now Home")
  tab.click("Theme is now Light")
  tab.click("Skip 1 shot")
  expect instructions(tab) == ["Set Theme to Dark"]
  expect file_name(tab) == "shop_home_dark_english.png"
}

test "a skip that's canceled changes nothing, and leaves no ticks behind" {
  tab = open_project()
  tab.click("Skip")
  tab.click("Language is now English")
  tab.press("escape")
  expect tab.is_visible("Shot 1 of 10") and tab.value("Language now") == ""
  tab.click("Skip")
  expect not tab.is_checked("Language is now English")
}

test "skipping an option names the pairs that are lost, until its shots are brought back" {
  tab = open_project()
  _ = capture_shots(tab, 6)
  expect instructions(tab)[0] == "Switch Language from English to Arabic"
  tab.click("Skip")
  tab.type("What to skip", "Everything left with Language: Arabic")
  tab.click("Skip 4 shots")
  expect tab.is_visible("That's a wrap")
  expect tab.has_text(css(".wrap p"), "You've captured 6 of 10 possible shots.")
  expect tab.is_visible("This run leaves 4 valid pairs uncovered")
  expect gap_lines(tab) == [
    "Screen: Home with Language: Arabic", "Screen: Cart with Language: Arabic",
    "Theme: Light with Language: Arabic", "Theme: Dark with Language: Arabic",
  ]

  tab.click("Bring back 4 skipped")
  expect tab.is_visible("Shot 7 of 10") and gap_lines(tab).is_empty()
  expect instructions(tab) == ["Switch Language from English to Arabic"]
}

test "a switch that she makes and then abandons is given again" {
  tab = open_project()
  _ = capture_shots(tab, 5)
  tab.click("Skip")
  tab.click("Skip 1 shot")
  expect instructions(tab).has("Switch Language from English to Arabic")

  // She switches to Arabic, and then thinks better of the skip.
  tab.click(each("Undo", "Bring back 1 skipped"))
  expect file_name(tab) == "shop_cart_dark_english.png"
  expect instructions(tab).has("Set Language to English")
}
