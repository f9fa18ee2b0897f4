import test_tabs { BrowserTab, css, role, wait }
import ./app
import ./example { ids_of }
import ./pages {
  capture_shots, enter, file_name, instructions, keep_them, open_project, small_project,
}

with test_tabs

fn summary(tab: BrowserTab) -> Text { tab.texts(css(".summary p")).join("") }

test "a new setting holds up the checklist until it has an option" {
  tab = open_project()
  tab.click("Set up")
  expect summary(tab) == "12 combinations − 2 impossible = 10 shots"
  tab.click("Add a setting")
  expect tab.is_focused("Name of setting 4")
  enter(tab, "Name of setting 4", "Device")
  tab.click("Capture")
  expect tab.is_visible("Give Device at least one option.")
  tab.click("Go to the settings")
  tab.paste("Options of Device", "Phone, Tablet, phone, Watch")
  tab.press("enter")
  expect summary(tab) == "36 combinations − 6 impossible = 30 shots"
}

test "the times that she gives decide the order and the estimate" {
  tab = open_project()
  tab.click("Set up")
  enter(tab, "Seconds to change Screen", "100")
  enter(tab, "Time to take and save a shot", "1")
  enter(tab, "Seconds to change Theme", "-4")
  tab.click("Capture")
  expect tab.texts(css(".lane-name")) == ["Screen 1 min 40 s", "Language 1 min", "Theme 10 s"]

  // It takes 170 s to set up, 2 × 100 for screens, 2 × 60 for languages, 5 × 10 for themes, and 10.
  expect tab.is_visible("About 9 min 10 s left")
}

test "captured shots stay ticked when an option is added, or corrected and she keeps them" {
  tab = open_project()
  _ = capture_shots(tab, 2)
  tab.click("Set up")
  enter(tab, "Options of Theme", "Sepia")
  tab.click("Cart")
  enter(tab, "Options of Screen", "Basket")
  _ = keep_them(tab)
  tab.click("Capture")
  expect tab.is_visible("Shot 3 of 15")
  expect instructions(tab) == ["Switch Screen from Basket to Help"]
}

test "correcting an option to another's label doesn't list that one twice" {
  tab = open_project()
  tab.click("Set up")
  tab.click("Cart")
  enter(tab, "Options of Screen", each("Home", "home"))
  expect summary(tab) == "8 combinations − 2 impossible = 6 shots"
}

test "an option that she has already isn't announced as added, but its case can be corrected" {
  tab = open_project()
  tab.click("Set up")
  enter(tab, "Options of Screen", "HOME")
  expect announced(tab) == ""
  enter(tab, "Options of Screen", "Feed")
  expect announced(tab) == "Added: Feed"
  tab.click("Home")
  tab.type("Options of Screen", "HOME,")
  expect tab.texts(css(".chip"))[..4] == ["HOME ×", "Cart ×", "Help ×", "Feed ×"]
  enter(tab, "Options of Screen", "cart")
  expect announced(tab) == "Added: HOME"
}

fn announced(tab: BrowserTab) -> Text { tab.texts(css(".multi-select [role=status]")).join("") }

test "a setting whose option has been removed is no longer taken to be known" {
  tab = open_project()
  tab.click("Captured")
  tab.click("Set up")
  tab.click("Remove: Light")
  tab.click("Capture")
  expect tab.is_visible("Shot 1 of 5")

  // She had been told to switch the screen to Cart.
  expect instructions(tab) == ["Set Theme to Dark", "Set Screen to Home"]
}

test "removing a setting can be undone, along with its rule and the progress" {
  tab = open_project()
  tab.click("Captured")
  tab.click("Set up")
  tab.click("Remove Language")
  expect summary(tab) == "6 combinations − 0 impossible = 6 shots"
  expect tab.is_visible("That also removed 1 rule. Undo puts it all back.")
  tab.click("Undo")
  tab.click("Capture")
  expect tab.is_visible("Shot 2 of 10") and file_name(tab) == "shop_cart_light_english.png"
}

// Each toast ends with the button that dismisses it.
fn notices(tab: BrowserTab) -> List<Text> {
  tab.texts(css("[data-kind]")).map(toast => toast.replace(" ×", ""))
}

test "removing an option says that its rule went too, and Undo brings both back" {
  tab = open_project()
  tab.click("Set up")
  tab.click("Remove: Cart")
  expect notices(tab).is_empty()
  tab.click("Remove: Help")
  expect notices(tab) == ["That also removed 1 rule. Undo puts it all back."]

  // An option that's typed again is a new one, which no rule names.
  enter(tab, "Options of Screen", "Help")
  expect summary(tab) == "8 combinations − 0 impossible = 8 shots"
  tab.click("Undo")
  tab.click("Undo")
  expect summary(tab) == "8 combinations − 2 impossible = 6 shots"
}

test "she's told of a rule that loses just one of its options" {
  var project = small_project()
  project.kit.put_rule(ids_of(project.kit, ["Home", "Cart", "Help", "Dark"]))
  tab = open_project(project)
  tab.click("Set up")
  tab.click("Remove: Cart")
  expect notices(tab) == ["That also changed 1 rule. Undo puts it all back."]
  wait(10s)
  tab.click("Remove: Help")
  expect notices(tab) == ["That also removed 1 rule and changed 1 rule. Undo puts it all back."]
  expect tab.texts(css(".rules .sentence span")) == ["Never when Screen is Home and Theme is Dark."]
}

test "correcting an option, or removing a rule herself, needs no notice" {
  tab = open_project()
  tab.click("Set up")
  tab.click("Help")
  enter(tab, "Options of Screen", "Support")
  expect tab.texts(css(".rules .sentence span"))
    == ["Never when Screen is Support and Language is Arabic."]
  tab.click("Remove rule 1")
  expect notices(tab).is_empty()
}

fn tick(tab: BrowserTab, labels: List<Text>) {
  for label in labels { tab.click(role(:checkbox, label)) }
}

test "a new rule is put into words, and its shots never come up" {
  tab = open_project()
  tab.click("Set up")
  tab.click("Add a rule")
  expect tab.is_disabled("Save the rule")
  tick(tab, ["Dark", "Help", "Home"])
  tab.click("Save the rule")
  expect tab.texts(css(".rules .sentence")) == [
    "Never when Screen is Help and Language is Arabic. Rules out 2 combinations.",
    "Never when Screen is Home or Help and Theme is Dark. Rules out 4 combinations.",
  ]

  // The two rules have one combination in common.
  expect summary(tab) == "12 combinations − 5 impossible = 7 shots"
  tab.click("Capture")
  expect capture_shots(tab, 7).filter(name => name.contains("dark")).sorted()
    == ["shop_cart_dark_arabic.png", "shop_cart_dark_english.png"]
}

test "a rule can be changed, left as it was, or removed" {
  tab = open_project()
  tab.click("Set up")
  tab.click("Change rule 1")
  tick(tab, ["Help"])
  tab.click("Cancel")
  expect summary(tab) == "12 combinations − 2 impossible = 10 shots"

  tab.click("Change rule 1")
  tick(tab, ["Help", "English"])
  tab.click("Save the rule")
  expect summary(tab) == "Your rules make every combination impossible. Change or remove one."
  tab.click("Remove rule 1")
  expect summary(tab) == "12 combinations − 0 impossible = 12 shots"
}

test "each rule's buttons are for that rule, and its dialog has all of its boxes ticked" {
  var project = small_project()
  project.kit.put_rule(ids_of(project.kit, ["Home", "Cart", "Dark"]))
  tab = open_project(project)
  tab.click("Set up")
  tab.click("Change rule 2")
  tick(tab, ["English"])
  tab.click("Save the rule")
  first = "Never when Screen is Help and Language is Arabic."
  expect tab.texts(css(".rules .sentence span"))
    == [first, "Never when Screen is Home or Cart and Theme is Dark and Language is English."]
  expect summary(tab) == "12 combinations − 4 impossible = 8 shots"
  tab.click("Remove rule 2")
  expect tab.texts(css(".rules .sentence span")) == [first]
}

test "the kit's name, the format and the order of the parts make the file name" {
  tab = open_project()
  tab.click("Captured")
  tab.click("Set up")
  enter(tab, "Kit name", "Café UI 2")
  _ = keep_them(tab)
  tab.type("Format", ".webp")
  expect keep_them(tab) == ["cafe-ui-2_home_light_english.png\tcafe-ui-2_home_light_english.webp"]
  tab.focus(css(".parts li:first-child button"))
  for key in ["space", "right", "right", "space"] { tab.press(key) }
  _ = keep_them(tab)
  expect tab.texts(css(".sample")) == ["cafe-ui-2_light_english_home.webp"]
  tab.click("Capture")
  expect tab.is_visible("Shot 2 of 10") and file_name(tab) == "cafe-ui-2_light_english_cart.webp"
}

test "she's warned of a name that no disk would take" {
  tab = open_project()
  tab.click("Set up")

  // With "shop_home_" and "_english.png", this makes 255 bytes.
  enter(tab, "Options of Theme", "x".repeat(233))
  expect tab.count(css(".alert.warning")) == 0
  enter(tab, "Kit name", "Shops")
  expect tab.count(css(".alert.warning")) == 1
}
