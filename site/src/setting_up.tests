import test_tabs { BrowserTab, css }
import ./app
import ./pages { capture_shots, enter, file_name, instructions, open_project }

with test_tabs

fn summary(tab: BrowserTab) -> Text { tab.texts(css(".summary p")).join("") }

test "a new setting holds up the checklist until it has an option" {
  tab = open_project()
  tab.click("Set up")
  expect summary(tab) == "12 combinations − 2 impossible = 10 shots"
  tab.click("Add a setting")
  expect tab.is_focused("Name of setting 4")
  enter(tab, "Name of setting 4", "Device")
  tab.click("Capture")
  expect tab.is_visible("Give Device at least one option.")
  tab.click("Go to the settings")
  tab.paste("Options of Device", "Phone, Tablet, phone, Watch")
  tab.press("enter")
  expect summary(tab) == "36 combinations − 6 impossible = 30 shots"
}

test "the times that she gives decide the order and the estimate" {
  tab = open_project()
  tab.click("Set up")
  enter(tab, "Seconds to change Screen", "100")
  enter(tab, "Time to take and save a shot", "1")
  enter(tab, "Seconds to change Theme", "-4")
  tab.click("Capture")
  expect tab.texts(css(".lane-name")) == ["Screen 1 min 40 s", "Language 1 min", "Theme 10 s"]

  // It takes 170 s to set up, 2 × 100 for screens, 2 × 60 for languages, 5 × 10 for themes, and 10.
  expect tab.is_visible("About 9 min 10 s left")
}

test "captured shots stay ticked when an option is added or corrected" {
  tab = open_project()
  _ = capture_shots(tab, 2)
  tab.click("Set up")
  enter(tab, "Options of Theme", "Sepia")
  tab.click("Cart")
  enter(tab, "Options of Screen", "Basket")
  tab.click("Capture")
  expect tab.is_visible("Shot 3 of 15")
  expect instructions(tab) == ["Switch Screen from Basket to Help"]
}

test "a setting whose option has been removed is no longer taken to be known" {
  tab = open_project()
  tab.click("Captured")
  tab.click("Set up")
  tab.click("Remove: Light")
  tab.click("Capture")
  expect tab.is_visible("Shot 1 of 5") and instructions(tab) == ["Set Theme to Dark"]
}

test "removing a setting can be undone, along with its rule and the progress" {
  tab = open_project()
  tab.click("Captured")
  tab.click("Set up")
  tab.click("Remove Language")
  expect summary(tab) == "6 combinations − 0 impossible = 6 shots"
  tab.click("Undo")
  tab.click("Capture")
  expect tab.is_visible("Shot 2 of 10") and file_name(tab) == "shop_cart_light_english.png"
}
