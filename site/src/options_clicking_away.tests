// She ends a typed list of options by clicking somewhere else.
import random
import test_tabs { BrowserTab, css }
import ./app
import ./example { ids_of }
import ./kit { Kit }
import ./pages {
  a_to_d, about_one, about_two, add_setting, dialog_heading, files_that_are, keep_them,
  open_finished_shop, open_project, saved_project, shop_project, shot_c, shot_d,
}
import ./shots { required_shots }

with test_tabs

type Away = seconds | plan | heading

fn type_and_click(tab: BrowserTab, setting: Str, text: Str, away: Away) {
  tab.type("Options of {setting}", text)
  tab.click(match away {
    :seconds => "Seconds to change {setting}"
    :plan => "Plan"
    :heading => css("h1")
  })
}

// The files that are ticked, and those that are still to take.
fn files(tab: BrowserTab) -> (List<Text>, List<Text>) {
  tab.click("Plan")
  (files_that_are(tab, "Captured"), files_that_are(tab, "To take").sorted())
}

// The options of every setting.
fn options(tab: BrowserTab) -> List<Text> {
  tab.click("Set up")
  tab.texts(css(".chip")).map(chip => chip.replace(" ×", ""))
}

const shop_options: List<Text> = ["Home", "Cart", "English", "Arabic"]

fn ask_about_theme(text: Str, away: Away) -> BrowserTab {
  tab = open_finished_shop()
  add_setting(tab, "Theme")
  type_and_click(tab, "Theme", text, away)
  expect dialog_heading(tab) == "This changes the file name of 4 captured shots"
  expect tab.texts(css("dialog b")) == ["Theme: Light"]
  tab
}

test "a new setting gets the whole list, and the shots that she keeps had its first option" {
  set_time_limit(240s)
  (text, count) = each(("Light, Dark", 8), ("Light, Dark, Contrast", 12))
  tab = ask_about_theme(text, each(Away.all))
  _ = keep_them(tab)
  expect dialog_heading(tab) == ""
  (ticked, left) = files(tab)
  expect ticked == a_to_d.map(name => name.replace(".png", "_light.png"))
  expect ticked.size + left.size == count
  tab.click("Capture")
  expect tab.is_visible("Shot 5 of {count}")
  tab.click("Undo")
  expect options(tab) == shop_options and tab.value("Name of setting 3") == "Theme"
}

test "a new setting gets the whole list if she takes her shots again" {
  set_time_limit(120s)
  tab = ask_about_theme("Light, Dark", each(Away.all))
  tab.click("Take them again")
  (ticked, left) = files(tab)
  expect ticked.is_empty() and left.size == 8
}

test "a new setting gets none of the list if she cancels" {
  set_time_limit(120s)
  tab = ask_about_theme("Light, Dark", each(Away.all))
  tab.click("Cancel")
  expect dialog_heading(tab) == "" and options(tab) == shop_options
}

test "correcting an option to a list adds the rest of it" {
  set_time_limit(120s)
  tab = open_finished_shop()
  for label in ["Set up", "English"] { tab.click(label) }
  type_and_click(tab, "Language", "British, French", each(Away.all))
  expect dialog_heading(tab) == about_two
  _ = keep_them(tab)
  (ticked, left) = files(tab)
  expect ticked == ["shop_home_british.png", "shop_cart_british.png", shot_c, shot_d]
  expect left == ["shop_cart_french.png", "shop_home_french.png"]
  tab.click("Undo")
  expect files(tab) == (a_to_d, [])
}

// Nothing is captured, and she has clicked Cart to correct it.
fn open_without_arabic_cart() -> BrowserTab {
  var project = shop_project()
  project.kit.put_rule(ids_of(project.kit, ["Cart", "Arabic"]))
  tab = open_project(project)
  for label in ["Set up", "Cart"] { tab.click(label) }
  tab
}

test "a rule stays with an option that comes last in its own correction" {
  set_time_limit(120s)
  tab = open_without_arabic_cart()
  type_and_click(tab, "Screen", "Basket, Cart", each(Away.all))
  expect dialog_heading(tab) == ""
  expect files(tab).1 == [
    "shop_basket_arabic.png", "shop_basket_english.png", "shop_cart_english.png",
    "shop_home_arabic.png", "shop_home_english.png",
  ]
  tab.click("Undo")
  expect files(tab).1.size == 3 and options(tab) == shop_options
}

test "a rule stays with an option that its correction also lists in capitals" {
  tab = open_without_arabic_cart()
  type_and_click(tab, "Screen", "Basket, CART, Cart", :heading)
  expect tab.texts(css(".rules .sentence span"))
    == ["Never when Screen is Cart and Language is Arabic."]
}

test "a rule goes to the first new label if a correction has the old one in another case" {
  tab = open_without_arabic_cart()
  tab.press("ctrl+a")
  tab.paste("Options of Screen", "Basket, cart")
  expect options(tab) == ["Home", "Basket", "cart", "English", "Arabic"]
  expect tab.texts(css(".rules .sentence span"))
    == ["Never when Screen is Basket and Language is Arabic."]
}

test "with nothing captured, a list that begins with the old label adds an option at each comma" {
  tab = open_project(shop_project())
  for label in ["Set up", "Cart"] { tab.click(label) }
  tab.type("Options of Screen", "Cart, Basket, Feed")
  expect tab.texts(css(".summary b")) == ["6 shots"]
  tab.click(css("h1"))
  expect tab.texts(css(".summary b")) == ["8 shots"]
  tab.click("Undo")
  expect options(tab) == ["Home", "Cart", "Basket", "English", "Arabic"]
}

test "a correction is one step of Undo, even if its list goes on after the old label" {
  tab = open_without_arabic_cart()
  type_and_click(tab, "Screen", "Basket, Cart, Feed", :heading)
  expect options(tab) == ["Home", "Cart", "Basket", "Feed", "English", "Arabic"]
  tab.click("Undo")
  expect options(tab) == shop_options
}

test "the options that she adds are one step of Undo" {
  set_time_limit(120s)
  tab = open_finished_shop()
  tab.click("Set up")
  type_and_click(tab, "Screen", "Feed, Help", each(Away.all))
  expect dialog_heading(tab) == ""
  (ticked, left) = files(tab)
  expect ticked == a_to_d and left.size == 4
  tab.click("Undo")
  expect options(tab) == shop_options
}

test "an option that she takes back and erases isn't in the list" {
  tab = open_finished_shop()
  add_setting(tab, "Theme")
  tab.type("Options of Theme", "Light, Dark, X,")
  for _ in 0..2 { tab.press("backspace") }
  tab.click(css("h1"))
  _ = keep_them(tab)
  expect options(tab) == shop_options + ["Light", "Dark"]
}

test "removing an option just after a list doesn't correct it to one of the list's" {
  tab = open_finished_shop()
  tab.click("Set up")
  tab.type("Options of Screen", each("Feed, Help", "Feed, Help,", "Feed, Help, feed"))
  tab.click("Remove: Home")
  expect dialog_heading(tab) == "" and options(tab) == ["Cart", "Feed", "Help", "English", "Arabic"]
}

// The page may hear no end of a press that opens the browser's own menu.
test "a list goes on if she comes back to it before a press has ended" {
  tab = open_finished_shop()
  add_setting(tab, "Theme")
  tab.type("Options of Theme", "Light, Dark")
  tab.hover(css("h1"))
  tab.pointer_down()
  tab.press_in("Options of Theme", ",")
  expect dialog_heading(tab) == ""
  for key in ["x", "enter"] { tab.press(key) }
  tab.pointer_up()
  _ = keep_them(tab)
  expect options(tab) == shop_options + ["Light", "Dark", "x"]
}

test "a key doesn't take a list away before a press has ended" {
  tab = open_finished_shop()
  tab.click("Set up")
  tab.type("Options of Screen", "Feed, Help")
  tab.hover(css("h1"))
  tab.pointer_down()
  tab.press("3")
  tab.pointer_up()
  tab.press("3")
  expect tab.is_visible("Shot 5 of 8")
}

test "an option that she takes back stays in the list after Escape or another comma" {
  tab = open_finished_shop()
  add_setting(tab, "Theme")
  tab.type("Options of Theme", "Light, Dark,")
  for key in ["backspace", each("escape", ",")] { tab.press(key) }
  expect dialog_heading(tab) == ""
  tab.click(css("h1"))
  _ = keep_them(tab)
  expect options(tab) == shop_options + ["Light", "Dark"]
}

// She begins a list, or a correction, and then has second thoughts.
fn kit_after(seed: Int, leave: fn(BrowserTab)) -> Kit {
  var project = shop_project(), dice = random.new(seed)
  project.progress.mark_captured(required_shots(project.kit))
  tab = open_project(project)
  tab.click("Set up")
  if dice.below(2) == 0 { tab.click("Cart") }
  tab.type("Options of Screen", "a,b,")
  keys = ["a", "c", ",", ",", "space", "backspace", "backspace", "escape"]
  for _ in 0..dice.below(6) {
    if tab.is_focused("Options of Screen") { tab.press(keys[dice.below(keys.size)]) }
  }

  if dialog_heading(tab) == "" { leave(tab) }
  if dialog_heading(tab) != "" { tab.click("Take them again") }
  kit = saved_project(tab).kit

  // A run of spaces shows as one.
  labels = kit.settings.flat_map(setting => setting.options).map(option => option.label)
  expect options(tab) == labels.map(label => label.words().list().join(" "))
  tab.close()
  kit
}

test "whatever keys she has pressed, a click ends a list as Tab does, and the kit has what's shown" {
  set_time_limit(240s)
  seed = each(0..24)
  expect kit_after(seed, tab => tab.click(css("h1"))) == kit_after(seed, tab => tab.press("tab"))
}

test "the click that raises a question doesn't undo a capture behind it" {
  set_time_limit(120s)
  tab = open_finished_shop()
  for label in ["Set up", "English"] { tab.click(label) }
  tab.type("Options of Language", each("British", "British, French"))
  tab.click("Undo")
  tab.click("Cancel")
  expect files(tab) == (a_to_d, [])
}

test "whichever button ends an entry, its question comes first, and Cancel leaves all as it was" {
  set_time_limit(240s)
  tab = open_project()
  tab.click("Captured")
  before = tab.stored(:unsent, "project")
  for label in ["Set up", "Light"] { tab.click(label) }
  tab.type("Options of Theme", "Day, Dusk")
  buttons = [
    "Add a setting", "Remove Screen", "Remove: Dark", "Remove: Cart", "Cart", "Plan the run",
    "Remove rule 1", "Add a rule", "Change rule 1", "Undo",
  ]

  tab.click(buttons[each(0..buttons.size)])
  expect dialog_heading(tab) == about_one
  tab.click("Cancel")
  expect tab.stored(:unsent, "project") == before
}

test "a click on Kit or Keyboard shortcuts opens that too, and the question waits" {
  set_time_limit(120s)
  tab = open_finished_shop()
  for label in ["Set up", "English"] { tab.click(label) }
  tab.type("Options of Language", "British")
  (button, opened) =
    each(("Kit", css("[role=menu]")), ("Keyboard shortcuts", css("dialog .shortcuts")))
  expect tab.count(opened) == 0
  tab.click(button)
  expect tab.count(opened) > 0 and tab.texts(css("dialog h2")).has(about_two)
}

// This finds the buttons for itself, so it also tries any that's added later.
test "no button on Set up changes anything, or opens a dialog, behind a question" {
  set_time_limit(240s)
  tab = open_project()
  tab.resize(1200, 1600)
  for label in ["Captured", "Set up"] { tab.click(label) }
  before = tab.stored(:unsent, "project")
  buttons = css("main button")
  expect tab.count(buttons) >= 11
  for at in 0..tab.count(buttons) {
    for label in ["Set up", "Light"] { tab.click(label) }
    tab.type("Options of Theme", "Day, Dusk")
    (page, button) = (tab.bounding_box(css(".app")), tab.bounding_boxes(buttons)[at])
    tab.point_at(
      css(".app"),
      button.x - page.x + button.width / 2.0,
      button.y - page.y + button.height / 2.0,
    )
    tab.pointer_down()
    tab.pointer_up()
    expect dialog_heading(tab) == about_one
    tab.click("Cancel")
    expect tab.stored(:unsent, "project") == before
  }
}
