// What the page tests share.
import json
import shlex
import test_tabs { BrowserTab, css, open_tab, wait }
import ./example { add, ids_of }
import ./kit { Kit }
import ./names { Naming }
import ./project { Project }

// This is small enough to work out by hand. Of its 12 combinations, the rule leaves 10.
pub fn small_project() -> Project {
  var kit = Kit()
  kit.shot_seconds = 5
  add(edit kit, "Screen", 2, ["Home", "Cart", "Help"])
  add(edit kit, "Theme", 10, ["Light", "Dark"])
  add(edit kit, "Language", 60, ["English", "Arabic"])
  kit.put_rule(ids_of(kit, ["Help", "Arabic"]))
  Project { kit, naming: Naming { prefix: "Shop" } }
}

pub fn shop_project() -> Project {
  var kit = Kit()
  add(edit kit, "Screen", 2, ["Home", "Cart"])
  add(edit kit, "Language", 60, ["English", "Arabic"])
  Project { kit, naming: Naming { prefix: "Shop" } }
}

pub fn steps_project() -> Project {
  var kit = Kit()
  add(edit kit, "Step", 2, ["1", "2", "3", "4"])
  Project { kit, naming: Naming { prefix: "Shop" } }
}

// Both English shots are captured, and she's being told to switch to Arabic.
pub fn open_shop() -> BrowserTab {
  tab = open_project(shop_project())
  expect capture_shots(tab, 2) == ["shop_home_english.png", "shop_cart_english.png"]
  expect instructions(tab) == ["Switch Language from English to Arabic"]
  tab
}

pub const shot_a: Text = "shop_home_english.png"
pub const shot_b: Text = "shop_cart_english.png"
pub const shot_c: Text = "shop_cart_arabic.png"
pub const shot_d: Text = "shop_home_arabic.png"
pub const a_to_d: List<Text> = [shot_a, shot_b, shot_c, shot_d]

// All four shots are captured, from A to D.
pub fn open_finished_shop() -> BrowserTab {
  tab = open_shop()
  expect capture_shots(tab, 2) == [shot_c, shot_d]
  tab
}

// Pastes a listing of these files in Check folder, in place of any that was there.
pub fn list_files(tab: BrowserTab, names: List<Text>) {
  tab.click("Check folder")
  tab.click("Folder listing")
  tab.press("ctrl+a")
  tab.paste("Folder listing", names.join("\n"))
}

// Downloads the script for Mac and Linux, and returns the old and new name in each of its renames.
pub fn scripted(tab: BrowserTab) -> List<(Text, Text)> {
  tab.click("Script for Mac and Linux")
  wait(2s)
  file = tab.downloads().last() else panic("nothing was downloaded")
  expect file.name == "rename-pictures.sh" and tab.is_visible("sh rename-pictures.sh")
  file.body.utf8_lossy().lines().filter_map(line => {
    words = try shlex.split(try line.strip_prefix("rename_picture "))
    (words[0], words[1])
  })
}

pub fn has_script(tab: BrowserTab) -> Bool { tab.count(css(".script")) > 0 }

pub fn open_project(project: Project = small_project()) -> BrowserTab {
  tab = open_tab("/")
  tab.store(:unsent, "project", json.encode(project))
  tab.reload()
  tab
}

pub fn saved_project(tab: BrowserTab) -> Project {
  json.decode<Project>(tab.stored(:unsent, "project") else panic("it's saved"))
}

pub fn instructions(tab: BrowserTab) -> List<Text> { tab.texts(css(".instruction")) }

pub fn file_name(tab: BrowserTab) -> Text { tab.texts(css(".file-name code")).join("") }

// Captures this many shots, and returns their file names.
pub fn capture_shots(tab: BrowserTab, count: Int) -> List<Text> {
  List.filled_by(count, _ => {
    name = file_name(tab)
    tab.click("Captured")
    name
  })
}

// This reads the table on the Plan screen.
pub fn files_that_are(tab: BrowserTab, status: Str) -> List<Text> {
  (names, statuses) = (tab.texts(css("tbody .file")), tab.texts(css("tbody .badge")))
  List.filled_by(names.size, at => at).filter(at => statuses[at] == status).map(at => names[at])
}

pub fn gap_lines(tab: BrowserTab) -> List<Text> { tab.texts(css(".gaps li")) }

// Types in a field, and ends the entry as a person would.
pub fn enter(tab: BrowserTab, field: Str, text: Str) {
  tab.type(field, text)
  tab.press("enter")
}

pub fn relabel(tab: BrowserTab, setting: Str, from: Str, to: Str) {
  tab.click("Set up")
  tab.click(from)
  enter(tab, "Options of {setting}", to)
}

pub fn add_setting(tab: BrowserTab, name: Str) {
  tab.click("Set up")
  tab.click("Add a setting")
  enter(tab, "Name of setting {tab.count(css(".setting .name"))}", name)
}

pub fn swap_first_parts(tab: BrowserTab) {
  tab.focus(css(".parts li:first-child button"))
  for key in ["space", "right", "space"] { tab.press(key) }
}

// This is empty if no dialog is open.
pub fn dialog_heading(tab: BrowserTab) -> Text { tab.texts(css("dialog h2")).join("") }

// The question's heading, by how many shots it's about.
pub const about_one: Text = "This changes the file name of 1 captured shot"
pub const about_two: Text = "This changes the file name of 2 captured shots"

// Answers the question about file names, and returns the lines of the list that she can then copy.
pub fn keep_them(tab: BrowserTab) -> List<Text> {
  for label in ["Keep them", "Copy the list", "Done"] { tab.click(label) }
  (tab.copied() else "").lines().map(line => Text(line))
}

// The pairs of words that these file names have, leaving out the kit's name.
pub fn word_pairs(names: List<Text>) -> Set<Text> {
  var pairs = Set<Text>()
  for name in names {
    words = name.replace(".png", "").split('_').list()
    for later in 2..words.size {
      for earlier in 1..later { pairs.add("{words[earlier]}+{words[later]}") }
    }
  }

  pairs
}

// The pairs that the page calls uncovered, in the same form.
pub fn named_pairs(tab: BrowserTab) -> List<Text> {
  var pairs = List<Text>()
  for row in 1..=gap_lines(tab).size {
    tags = tab.texts(css(".gaps li:nth-child({row}) .tag")).map(tag => {
      Text(tag.cut(':').1 else "").lower_ascii().trim().replace("sign in", "sign-in")
    })

    for second in tags[1..].join(", ").split_text(", ") { pairs.push("{tags[0]}+{second}") }
  }

  pairs
}

pub fn finish_run(tab: BrowserTab) -> List<Text> {
  var names = List<Text>()
  while not tab.is_visible("That's a wrap") { names.append(capture_shots(tab, 1)) }
  names
}

pub fn choose(tab: BrowserTab, item: Str) {
  tab.click("Kit")
  tab.click(item)
}

pub fn open_file(tab: BrowserTab, contents: [u8]) {
  choose(tab, "Open a file…")
  tab.add_file("kit.json", "application/json", contents)
  tab.drop_files(css(".drop-zone p"), ["kit.json"])
}
