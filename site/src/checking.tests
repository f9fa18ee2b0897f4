import test_tabs { css }
import ./app
import ./pages {
  capture_shots, file_name, finish_run, gap_lines, instructions, list_files, open_project,
}

with test_tabs

test "a file that she forgot to save is found out, and can be taken again" {
  set_time_limit(120s)
  tab = open_project()
  names = capture_shots(tab, 10)
  tab.click("Check the folder")
  list_files(tab, names)
  expect tab.is_visible("Nothing is missing")

  list_files(tab, names.filter(name => name != "shop_cart_dark_english.png"))
  expect tab.is_visible("1 missing") and tab.is_visible("The folder has 9 of this run's 10 files.")
  expect tab.texts(css(".missing li")) == ["shop_cart_dark_english.png Ticked off"]
  tab.click("Take them again")
  tab.click("Capture")
  expect tab.is_visible("Shot 10 of 10") and file_name(tab) == "shop_cart_dark_english.png"
}

test "a listing that she types is checked as a pasted one is" {
  set_time_limit(120s)
  tab = open_project()
  names = capture_shots(tab, 2) + ["logo.png"]
  list_files(tab, names)
  pasted = tab.texts(css(".findings"))
  tab.click("Clear")
  tab.type("Folder listing", names.join("\n"))
  expect tab.texts(css(".findings")) == pasted and tab.is_visible("8 missing")
}

test "files from an earlier day can be ticked off, which says nothing of her settings" {
  set_time_limit(120s)
  tab = open_project()
  list_files(tab, [
    "shop_home_light_english.png", "old/shop_home_light_english.png", "shop_cart_dark_arabic.png",
  ])
  expect tab.is_visible("8 missing") and tab.is_visible("In the folder, but not ticked off: 2")
  tab.click("Tick them off")
  expect tab.count(css(".offer")) == 0
  tab.click("Capture")
  expect tab.is_visible("Shot 3 of 10") and instructions(tab).size == 3
}

test "a skipped shot is a gap, and unexpected files are explained" {
  set_time_limit(120s)
  tab = open_project()
  tab.click("Skip")
  tab.click("Skip 1 shot")
  list_files(
    tab,
    capture_shots(tab, 9) + [
      "Shop Home Light English.png",
      "shop_cart_dark_arabic (1).png",
      "shop_help_dark_arabic.png",
      "logo.svg",
    ],
  )
  expect tab.texts(css(".missing li")) == ["shop_home_light_english.png Skipped"]
  expect tab.texts(css(".strays li")) == [
    "Shop Home Light English.png It may need renaming to shop_home_light_english.png",
    "shop_cart_dark_arabic (1).png It may be a second copy of shop_cart_dark_arabic.png",
    "shop_help_dark_arabic.png It seems to be an impossible combination.",
    "logo.svg It isn't one of this kit's names.",
  ]
}

test "a pair run only needs its own files, and the pairs that the folder lacks are named" {
  set_time_limit(120s)
  tab = open_project()
  tab.click("Plan")
  tab.click("Every pair")
  tab.click("Capture")
  names = capture_shots(tab, 6)
  list_files(tab, names)
  expect tab.is_visible("Nothing is missing") and gap_lines(tab).is_empty()
  list_files(tab, names.filter(name => not name.starts_with("shop_help_dark")))
  expect gap_lines(tab) == ["Screen: Help with Theme: Dark"]
}

test "a pair run makes up for a skipped shot, so its file isn't missing" {
  set_time_limit(120s)
  tab = open_project()
  tab.click("Plan")
  tab.click("Every pair")
  tab.click("Capture")
  tab.click("Skip")
  tab.click("Skip 1 shot")
  list_files(tab, finish_run(tab))
  expect tab.is_visible("Nothing is missing")
}

test "taking lost files again leaves a skipped shot skipped" {
  set_time_limit(120s)
  tab = open_project()
  tab.click("Skip")
  tab.click("Skip 1 shot")
  names = capture_shots(tab, 9)
  list_files(tab, names[1..].list())
  expect tab.is_visible("2 missing")
  tab.click("Take them again")
  tab.click("Capture")
  expect finish_run(tab) == names[..1] and tab.is_visible("Bring back 1 skipped")
}

test "dropped files are checked by name, and text with no names isn't taken for an empty folder" {
  set_time_limit(120s)
  tab = open_project()
  tab.click("Captured")
  list_files(tab, ["ls: no such folder"])
  expect tab.is_visible(
    "There are no pictures' names in that. Each needs its ending, such as .png."
  )
  tab.add_file("shop_home_light_english.png", "image/png", [])
  tab.drop_files(css(".drop-zone"), ["shop_home_light_english.png"])
  expect tab.is_visible("The folder has 1 of this run's 10 files.")
    and tab.count(css(".offer")) == 0
}
