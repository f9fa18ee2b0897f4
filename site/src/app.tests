import test_tabs { css, open_tab, wait }
import ./pages { capture_shots, file_name, instructions, open_project }

with test_tabs

test "a first visit shows the example's first shot" {
  tab = open_tab("/")
  expect tab.is_visible("Shot 1 of 282")
  expect file_name(tab) == "aurora_sign-in_filled_light_phone_english.png"
}

test "the first shot gives every setting, and later ones just what changes" {
  tab = open_project()
  expect instructions(tab)
    == ["Set Language to English", "Set Theme to Light", "Set Screen to Home"]

  // It takes 72 s to set up, 60 for a language, 2 × 10 for themes, 6 × 2 for screens, and 10 × 5.
  expect tab.is_visible("About 3 min 34 s left")
  expect tab.texts(css(".up-next li"))
    == ["2 Screen: Cart", "3 Screen: Help", "4 Theme: Dark", "5 Screen: Home"]
  tab.click("Captured")
  expect instructions(tab) == ["Switch Screen from Home to Cart"]
  expect tab.is_visible("Shot 2 of 10") and tab.is_visible("About 2 min 17 s left")
  expect tab.texts(css(".up-next .number")) == ["3", "4", "5", "6"]
}

test "a full run names each possible combination once" {
  tab = open_project()
  expect capture_shots(tab, 10).sorted() == [
    "shop_cart_dark_arabic.png", "shop_cart_dark_english.png", "shop_cart_light_arabic.png",
    "shop_cart_light_english.png", "shop_help_dark_english.png", "shop_help_light_english.png",
    "shop_home_dark_arabic.png", "shop_home_dark_english.png", "shop_home_light_arabic.png",
    "shop_home_light_english.png",
  ]
  expect tab.is_visible("That's a wrap")
}

test "the file name is copied" {
  tab = open_project()
  tab.click("Copy the file name")
  expect tab.copied() == "shop_home_light_english.png" and tab.is_visible("Copied")
  wait(3s)
  expect not tab.is_visible("Copied")
}

test "a double click ticks off one shot, and a reload loses nothing" {
  tab = open_project()
  tab.double_click("Captured")
  tab.reload()
  expect tab.is_visible("Shot 2 of 10")
  expect instructions(tab) == ["Switch Screen from Home to Cart"]
}

test "the route starts from the settings that she says she has" {
  tab = open_project()
  tab.type("Language now", "Arabic")
  tab.type("Theme now", "Dark")
  tab.type("Screen now", "Cart")
  expect tab.is_visible("Nothing to switch. Take the shot.")
  expect file_name(tab) == "shop_cart_dark_arabic.png"
  tab.type("Theme now", "Not sure")
  expect instructions(tab) == ["Set Theme to Light"]
}

test "Undo brings a shot back, and doesn't suppose that she has switched back" {
  tab = open_project()
  expect tab.is_disabled("Undo")
  _ = capture_shots(tab, 4)
  tab.click("Undo")
  tab.click("Undo")
  expect file_name(tab) == "shop_help_light_english.png"
  expect instructions(tab) == ["Set Theme to Light", "Set Screen to Help"]
}

test "Undo keeps the last 50 steps" {
  set_time_limit(120s)
  tab = open_tab("/")
  for _ in 0..55 { tab.click("Captured") }
  for _ in 0..50 { tab.click("Undo") }
  expect tab.is_visible("Shot 6 of 282") and tab.is_disabled("Undo")
}

test "two tabs share one checklist, and neither can undo the other's work" {
  first = open_project()
  second = open_tab("/")
  first.click("Captured")
  second.click("Captured")
  expect first.is_visible("Shot 3 of 10") and first.is_disabled("Undo")
}

test "the route's picture has a lane for each setting, with the slowest first" {
  tab = open_project()
  _ = capture_shots(tab, 3)
  expect tab.texts(css(".lane-name")) == ["Language 1 min", "Theme 10 s", "Screen 2 s"]
  expect tab.texts(css(".switch-count")) == ["1 switch", "2 switches", "6 switches"]
  expect tab.texts(css(".lane:nth-child(2) .track span")) == ["Light", "Dark", "Light"]

  // The first three shots and the last two are light.
  expect tab.attribute(css(".lane:nth-child(2) path:first-child"), "d") == "M0 0h3v1H0zM8 0h2v1H8z"
  expect tab.attribute(css(".lane:nth-child(2) svg"), "viewBox") == "0 0 10 1"
  expect (tab.attribute(css(".lanes"), "style") else "").contains("30%")
}

test "every screen fits a phone" {
  set_time_limit(120s)
  tab = open_tab("/")
  tab.resize(360, 740)
  for step in ["Captured", "Set up", "Plan", "A time limit", "Capture", "Check folder"] {
    tab.click(step)
    expect not tab.overflows_horizontally(css("html"))
  }
}

test "a shot with one switch shows Captured in a small window, without scrolling" {
  set_time_limit(120s)
  tab = open_tab("/")
  tab.resize(420, 380)
  tab.press("d")
  expect instructions(tab).size == 1 and tab.bounding_box(css(".top")).y == 0.0
  button = tab.bounding_box("Captured")
  expect button.y + button.height <= 380.0 and not tab.overflows_horizontally(css("html"))
}

test "the tags of a step to come stay beside its number when they wrap" {
  set_time_limit(120s)
  tab = open_tab("/")
  tab.resize(1200, 800)
  for step in ["Plan", "Every pair", "Capture"] { tab.click(step) }
  number = tab.bounding_box(css(".up-next li:first-child .number"))
  tags = tab.bounding_boxes(css(".up-next .tag"))
  expect Set.of(tags.map(tag => "{tag.y}")).size > tab.count(css(".up-next li"))
  expect tags.all(tag => tag.x >= number.x + number.width)
}

test "no clicking and typing at random breaks the page" {
  set_time_limit(240s)
  for screen in ["Set up", "Plan", "Capture", "Check folder"] {
    tab = open_project()
    tab.click(screen)
    tab.run_random_steps(60)
    tab.close()
  }
}
