// She ends a typed list of options by clicking somewhere else.
import test_tabs { BrowserTab, css }
import ./app
import ./example { ids_of }
import ./pages {
  add_setting, files_that_are, keep_them, open_finished_shop, open_project, shop_project, shot_a,
  shot_b, shot_c, shot_d,
}

with test_tabs

type Away = seconds | plan | heading

fn type_and_click(tab: BrowserTab, setting: Str, text: Str, away: Away) {
  tab.type("Options of {setting}", text)
  tab.click(match away {
    :seconds => "Seconds to change {setting}"
    :plan => "Plan"
    :heading => css("h1")
  })
}

fn question(tab: BrowserTab) -> Text { tab.texts(css("dialog h2")).join("") }

// The files that are ticked, and those that are still to take.
fn files(tab: BrowserTab) -> (List<Text>, List<Text>) {
  tab.click("Plan")
  (files_that_are(tab, "Captured"), files_that_are(tab, "To take").sorted())
}

// The options of every setting.
fn options(tab: BrowserTab) -> List<Text> {
  tab.click("Set up")
  tab.texts(css(".chip")).map(chip => chip.replace(" ×", ""))
}

const shop_files: List<Text> = [shot_a, shot_b, shot_c, shot_d]
const shop_options: List<Text> = ["Home", "Cart", "English", "Arabic"]

fn ask_about_theme(text: Str, away: Away) -> BrowserTab {
  tab = open_finished_shop()
  add_setting(tab, "Theme")
  type_and_click(tab, "Theme", text, away)
  expect question(tab) == "This changes the file name of 4 captured shots"
  expect tab.texts(css("dialog b")) == ["Theme: Light"]
  tab
}

test "a new setting gets the whole list, and the shots that she keeps had its first option" {
  set_time_limit(240s)
  (text, count) = each(("Light, Dark", 8), ("Light, Dark, Contrast", 12))
  tab = ask_about_theme(text, each(Away.all))
  _ = keep_them(tab)
  expect question(tab) == ""
  (ticked, left) = files(tab)
  expect ticked == shop_files.map(name => name.replace(".png", "_light.png"))
  expect ticked.size + left.size == count
  tab.click("Capture")
  expect tab.is_visible("Shot 5 of {count}")
  tab.click("Undo")
  expect options(tab) == shop_options and tab.value("Name of setting 3") == "Theme"
}

test "a new setting gets the whole list if she takes her shots again" {
  set_time_limit(120s)
  tab = ask_about_theme("Light, Dark", each(Away.all))
  tab.click("Take them again")
  (ticked, left) = files(tab)
  expect ticked.is_empty() and left.size == 8
}

test "a new setting gets none of the list if she cancels" {
  set_time_limit(120s)
  tab = ask_about_theme("Light, Dark", each(Away.all))
  tab.click("Cancel")
  expect question(tab) == "" and options(tab) == shop_options
}

test "correcting an option to a list adds the rest of it" {
  set_time_limit(120s)
  tab = open_finished_shop()
  for label in ["Set up", "English"] { tab.click(label) }
  type_and_click(tab, "Language", "British, French", each(Away.all))
  expect question(tab) == "This changes the file name of 2 captured shots"
  _ = keep_them(tab)
  (ticked, left) = files(tab)
  expect ticked == ["shop_home_british.png", "shop_cart_british.png", shot_c, shot_d]
  expect left == ["shop_cart_french.png", "shop_home_french.png"]
  tab.click("Undo")
  expect files(tab) == (shop_files, [])
}

// Nothing is captured, and she has clicked Cart to correct it.
fn open_without_arabic_cart() -> BrowserTab {
  var project = shop_project()
  project.kit.put_rule(ids_of(project.kit, ["Cart", "Arabic"]))
  tab = open_project(project)
  for label in ["Set up", "Cart"] { tab.click(label) }
  tab
}

test "a rule stays with an option that comes last in its own correction" {
  set_time_limit(120s)
  tab = open_without_arabic_cart()
  type_and_click(tab, "Screen", "Basket, Cart", each(Away.all))
  expect question(tab) == ""
  expect files(tab).1 == [
    "shop_basket_arabic.png", "shop_basket_english.png", "shop_cart_english.png",
    "shop_home_arabic.png", "shop_home_english.png",
  ]
  tab.click("Undo")
  expect files(tab).1.size == 3 and options(tab) == shop_options
}

test "the options that she adds are one step of Undo" {
  set_time_limit(120s)
  tab = open_finished_shop()
  tab.click("Set up")
  type_and_click(tab, "Screen", "Feed, Help", each(Away.all))
  expect question(tab) == ""
  (ticked, left) = files(tab)
  expect ticked == shop_files and left.size == 4
  tab.click("Undo")
  expect options(tab) == shop_options
}
