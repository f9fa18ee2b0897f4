// What Check folder shows and renames, once it has guessed which shot a file was meant to be.
import test_tabs { BrowserTab, css }
import ./app
import ./example { add }
import ./kit { Kit, Seconds }
import ./names { Naming }
import ./pages {
  capture_shots, enter, finish_run, keep_them, list_files, open_finished_shop, open_project,
  shop_project, shot_a, shot_c, shot_d, steps_project,
}
import ./pairing_table { basis, by_time, camera_names, renames }
import ./project { Project }
import ./samples { grid_kit, with_usual }

with test_tabs

fn open_kit(settings: List<(Text, Seconds, List<Text>)>, usual: List<Text> = []) -> BrowserTab {
  var kit = Kit()
  for (name, seconds, labels) in settings { add(edit kit, name, seconds, labels) }
  open_project(Project { kit, naming: with_usual(kit, usual) })
}

test "a file that spells its shot gets that shot's name, though two settings have the same words" {
  set_time_limit(120s)
  tab = open_project(Project { kit: grid_kit(), naming: Naming { prefix: "Shop" } })
  names = finish_run(tab).sorted()
  marked = names.map(name => name.replace(".png", "@2x.png"))
  list_files(tab, marked)
  expect renames(tab, marked, names)
  tab.click("Set up")
  enter(tab, "Kit name", "Store")
  _ = keep_them(tab)
  list_files(tab, names)
  expect renames(tab, names, names.map(name => name.replace("shop", "store")))
}

test "two options' words aren't taken for one that has them both" {
  set_time_limit(120s)
  tab = open_kit([("Device", 60, ["iPad", "iPad Pro"]), ("Plan", 2, ["Free", "Pro"])])
  _ = capture_shots(tab, 2)
  list_files(tab, ["shop_ipad_free.png", "shop_ipad_pro@2x.png"])
  expect renames(tab, ["shop_ipad_pro@2x.png"], ["shop_ipad_pro.png"])
}

test "a file that has the kit's words but spells no single shot is left alone, and she's told" {
  set_time_limit(120s)
  tab = open_finished_shop()
  list_files(tab, ["shop_cart@2x.png"] + camera_names(1, 4))
  expect tab.texts(css(".strays small"))[0]
    == "It has this kit's words, but spells no single shot, so it's left alone."
  expect renames(tab, camera_names(1, 4))
}

test "the time in a picture's name isn't taken for an option that's a number" {
  set_time_limit(120s)
  usual: List<Text> = each([], ["18"])
  tab = open_kit(
    [("Device", 60, ["iPhone 15", "iPad Air"]), ("iOS", 20, ["18", "17"])],
    usual: usual,
  )
  _ = finish_run(tab)
  names = [
    ("iPhone 15", "15.02"), ("iPhone 15", "15.40"), ("iPad Air", "16.31"), ("iPad Air", "17.05"),
  ].map(((device, time)) => "Simulator Screenshot - {device} - 2027-01-09 at 10.{time}.png")
  latest = if usual.is_empty() { "_18" } else { "" }
  list_files(tab, names.sorted())
  expect basis(tab) == by_time and renames(tab, names, [
    "shop_iphone-15{latest}.png",
    "shop_iphone-15_17.png",
    "shop_ipad-air_17.png",
    "shop_ipad-air{latest}.png",
  ])
}

test "a counter or a date isn't taken for an option, but a number after the kit's name is" {
  set_time_limit(120s)
  tab = open_project(steps_project())
  steps = finish_run(tab)
  expect steps == ["shop_1.png", "shop_2.png", "shop_3.png", "shop_4.png"]
  timed = [20, 21, 22, 23].map(minute => "Screenshot 2027-01-02 at 10.{minute}.45.png")
  for names in [camera_names(2, 5), timed] {
    list_files(tab, names)
    expect renames(tab, names, steps)
  }

  list_files(tab, ["shop_2@2x.png"])
  expect renames(tab, ["shop_2@2x.png"], ["shop_2.png"])
}

test "a number after the kit's name and a space is an option" {
  set_time_limit(120s)
  tab = open_project(steps_project())
  _ = finish_run(tab)
  list_files(tab, ["shop_1.png", "Shop 2.png", "shop_3.png", "shop_4.png"])
  expect renames(tab, ["Shop 2.png"], ["shop_2.png"])
}

test "a shot's name is found among other words and marks, but half of one is left alone" {
  set_time_limit(120s)
  tab = open_finished_shop()
  names: List<Text> = ["old {shot_c}", "Copy of {shot_a}", "shop_home_arabic 2.png"]
  list_files(tab, names + ["shop_cart.png"])
  expect renames(tab, names, [shot_c, shot_a, shot_d])
  expect tab.texts(css(".strays li"))[3]
    == "shop_cart.png It has this kit's words, but spells no single shot, so it's left alone."
}

test "a guess follows the kit when an edit is undone on this screen" {
  set_time_limit(120s)
  tab = open_project(shop_project())
  tab.click("Set up")
  enter(tab, "Options of Screen", "Feed")
  enter(tab, "Kit name", "Store")
  list_files(tab, ["shop_feed_english@2x.png"])
  for said in [
    "It may need renaming to store_feed_english.png",
    "It may need renaming to shop_feed_english.png",
  ] {
    expect tab.texts(css(".strays small")) == [Text(said)]
    tab.click("Undo")
  }

  expect tab.texts(css(".strays small")) == ["It isn't one of this kit's names."]
}
