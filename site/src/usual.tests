// Leaving the usual option out of file names.
import test_tabs { BrowserTab, css, open_tab }
import ./app
import ./kit { Kit }
import ./names { Naming }
import ./pages {
  a_to_d, about_two, capture_shots, choose, dialog_heading, enter, file_name, files_that_are,
  finish_run, instructions, list_files, open_file, open_project, relabel, scripted, shop_project,
  shot_a, shot_b, shot_c, shot_d, swap_first_parts,
}
import ./project { Project }
import ./samples { grid_kit }

with test_tabs

const no_usual = "No usual option"
const short_names: List<Text> = ["shop_home.png", "shop_cart.png", shot_c, shot_d]

fn make_usual(tab: BrowserTab, setting: Str, label: Str) {
  tab.click("Set up")
  tab.type("Usual {setting}", label)
}

fn planned(tab: BrowserTab) -> List<Text> {
  tab.click("Plan")
  tab.texts(css("tbody .file"))
}

fn captured_to_the_end(tab: BrowserTab) -> List<Text> {
  tab.click("Capture")
  finish_run(tab)
}

test "the shorter names are shown, copied and downloaded, and the option still has its label" {
  set_time_limit(120s)
  tab = open_project(shop_project())
  make_usual(tab, "Language", "English")
  expect dialog_heading(tab) == "" and tab.texts(css(".sample")) == ["shop_home.png"]
  expect tab.count(css(".full-names")) == 0 and planned(tab) == short_names
  tab.click("Download CSV")
  expect tab.downloads()[0].body.utf8_lossy().lines()[1..] == [
    "1,To take,shop_home.png,Home,English",
    "2,To take,shop_cart.png,Cart,English",
    "3,To take,shop_cart_arabic.png,Cart,Arabic",
    "4,To take,shop_home_arabic.png,Home,Arabic",
  ]
  tab.click("Capture")
  expect instructions(tab) == ["Set Language to English", "Set Screen to Home"]
  tab.press("c")
  expect tab.copied() == "shop_home.png" and finish_run(tab) == short_names
}

test "a name may be just the kit's" {
  tab = open_project(shop_project())
  make_usual(tab, "Screen", "Home")
  make_usual(tab, "Language", "English")
  expect captured_to_the_end(tab) == ["shop.png", "shop_cart.png", shot_c, "shop_arabic.png"]
}

test "the other parts keep their order" {
  set_time_limit(120s)
  tab = open_project(shop_project())
  make_usual(tab, "Language", "English")
  swap_first_parts(tab)
  expect captured_to_the_end(tab)
    == ["shop_home.png", "shop_cart.png", "shop_arabic_cart.png", "shop_arabic_home.png"]
}

fn ask_after_three_shots() -> BrowserTab {
  tab = open_project(shop_project())
  _ = capture_shots(tab, 3)
  make_usual(tab, "Language", "English")
  expect dialog_heading(tab) == about_two
  tab
}

test "keeping her shots changes only their names, and is one step of Undo" {
  set_time_limit(120s)
  tab = ask_after_three_shots()
  tab.click("Keep them")
  expect scripted(tab) == [(shot_a, "shop_home.png"), (shot_b, "shop_cart.png")]
  for label in ["Done", "Capture"] { tab.click(label) }
  expect tab.is_visible("Shot 4 of 4") and instructions(tab) == ["Switch Screen from Cart to Home"]
  for label in ["Undo", "Plan"] { tab.click(label) }
  expect files_that_are(tab, "Captured") == [shot_a, shot_b, shot_c]
}

test "if she cancels, the setting has no usual option" {
  tab = ask_after_three_shots()
  tab.click("Cancel")
  expect tab.value("Usual Language") == "" and planned(tab) == a_to_d
}

test "if she takes them again, just the shot whose name is the same stays ticked" {
  tab = ask_after_three_shots()
  for label in ["Take them again", "Plan"] { tab.click(label) }
  expect files_that_are(tab, "Captured") == [shot_c]
}

test "clearing her choice asks too, and a change can't give one of her files to another shot" {
  tab = open_project(shop_project())
  make_usual(tab, "Language", "English")
  tab.click("Capture")
  _ = capture_shots(tab, 2)
  make_usual(tab, "Language", "Arabic")
  expect dialog_heading(tab) == about_two
    and tab.texts(css("dialog .alert code")) == ["shop_home.png"]
  expect tab.texts(css("dialog button")) == ["Cancel", "Take them again"]
  tab.click("Cancel")
  make_usual(tab, "Language", no_usual)
  expect dialog_heading(tab) == about_two
  for label in ["Keep them", "Done", "Plan"] { tab.click(label) }
  expect files_that_are(tab, "Captured") == [shot_a, shot_b]
}

test "if she isn't asked, her settings and the next instructions stay as they were" {
  tab = open_project(shop_project())
  _ = capture_shots(tab, 2)
  make_usual(tab, "Language", "Arabic")
  expect dialog_heading(tab) == ""
  tab.click("Capture")
  expect tab.is_visible("Shot 3 of 4") and file_name(tab) == "shop_cart.png"
  expect instructions(tab) == ["Switch Language from English to Arabic"]
}

test "her choice outlasts a reload, a file and a correction, but not its option" {
  set_time_limit(120s)
  tab = open_project(shop_project())
  make_usual(tab, "Language", "English")
  tab.reload()
  choose(tab, "Save to a file")
  other = open_tab("/", browser: "laptop")
  open_file(other, tab.downloads()[0].body)
  expect file_name(other) == "shop_home.png"
  relabel(other, "Language", "English", "British")
  expect planned(other) == short_names
  for label in ["Set up", "Remove: British"] { other.click(label) }
  enter(other, "Options of Language", "British")
  expect other.value("Usual Language") == ""
  expect planned(other).sorted()
    == [shot_c, "shop_cart_british.png", shot_d, "shop_home_british.png"]
}

test "a kit that was saved earlier has the names that it had" {
  tab = open_project(shop_project())
  saved = tab.stored(:unsent, "project") else panic("it's saved")
  expect saved.contains(`,"usual":[]`)
  tab.store(:unsent, "project", saved.replace(`,"usual":[]`, ""))
  tab.reload()
  expect planned(tab) == a_to_d
}

test "the example has no usual options, and the same shots once it has" {
  set_time_limit(120s)
  tab = open_tab("/")
  long = "aurora_sign-in_filled_light_phone_english.png"
  expect file_name(tab) == long
  choices = [("State", "Filled"), ("Theme", "Light"), ("Language", "English")]
  for (setting, label) in choices { make_usual(tab, setting, label) }
  for label in ["Plan", "Download CSV"] { tab.click(label) }
  expect tab.downloads()[0].body
    .contains(",aurora_inbox_empty_dark_tablet.png,Inbox,Empty,Dark,Tablet,English")
  tab.click("Capture")
  expect tab.is_visible("Shot 1 of 282") and tab.screen().contains("1 h 11 min")
  expect file_name(tab) == "aurora_sign-in_phone.png"
  for (setting, _) in choices { make_usual(tab, setting, no_usual) }
  tab.click("Capture")
  expect file_name(tab) == long
}

test "she's told which shots keep their full names, and asked if a new option does that" {
  set_time_limit(120s)
  tab = open_project(Project { kit: grid_kit(labels: ["Off"]) })
  for setting in ["Grid", "Labels"] { make_usual(tab, setting, "Off") }
  expect tab.texts(css(".full-names code")) == ["off_off.png"]
  expect tab.has_text(css(".full-names"), "nothing would be left")
  enter(tab, "Kit name", "Shop")
  expect tab.count(css(".full-names")) == 0
  expect captured_to_the_end(tab) == ["shop.png", "shop_on.png"]
  tab.click("Set up")
  enter(tab, "Options of Labels", "On")
  expect tab.texts(css("dialog code")) == ["shop_on.png", "shop_on_off.png"]
  for label in ["Keep them", "Done"] { tab.click(label) }
  expect tab.has_text(css(".full-names"), "2 shots, such as shop_off_on.png, keep their full names")
}

test "the warning about long names goes by the names that the shots get" {
  long = "x".repeat(250)
  kit = grid_kit(grid: [long, "On"])
  tab = open_project(Project { kit, naming: Naming { prefix: "Shop" } })
  tab.click("Set up")
  expect tab.screen().contains("too long")
  make_usual(tab, "Grid", long)
  expect not tab.screen().contains("too long")
  make_usual(tab, "Labels", "Off")
  expect tab.screen().contains("too long")
}

test "Check folder goes by the shorter names, and renames a near miss" {
  set_time_limit(120s)
  tab = open_project(shop_project())
  make_usual(tab, "Language", "English")
  _ = captured_to_the_end(tab)
  near_miss: Text = each(shot_b, "shop_cart@2x.png")
  list_files(tab, ["shop_home.png", near_miss, shot_c, "IMG_1.png"])
  expect tab.is_visible("2 missing")
  expect scripted(tab) == [("IMG_1.png", shot_d), (near_miss, "shop_cart.png")]
  list_files(tab, short_names)
  expect tab.is_visible("Nothing is missing")
}

test "a picture isn't taken for the shot that has only usual options" {
  set_time_limit(120s)
  tab = open_project(shop_project())
  make_usual(tab, "Screen", "Home")
  make_usual(tab, "Language", "English")
  _ = captured_to_the_end(tab)
  list_files(tab, [4, 3, 2, 1].map(n => "IMG_{n}.png"))
  expect scripted(tab) == [
    ("IMG_1.png", "shop.png"),
    ("IMG_2.png", "shop_cart.png"),
    ("IMG_3.png", shot_c),
    ("IMG_4.png", "shop_arabic.png"),
  ]
}

test "an icon or a document in the folder isn't taken for a shot's file" {
  set_time_limit(120s)
  tab = open_project(shop_project())
  make_usual(tab, "Language", "English")
  _ = captured_to_the_end(tab)
  list_files(tab, [1, 2, 3, 4].map(n => "IMG_{n}.png") + ["cart.svg", "shop_home.pdf"])
  expect tab.texts(css(".strays small")).all(it => it == "It isn't one of this kit's names.")
  expect tab.is_visible("6 unexpected files")
  expect scripted(tab) == List.filled_by(4, at => ("IMG_{at + 1}.png", short_names[at]))
}
