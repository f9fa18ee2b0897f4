// Naming her pictures afterward. The four shots were captured from A to D.
import test_tabs { BrowserTab, css, open_tab, role, wait }
import ./app
import ./pages {
  a_to_d, choose, enter, has_script, keep_them, list_files, open_file, open_finished_shop,
  open_shop, relabel, scripted, shot_a, shot_b, shot_c, shot_d,
}
import ./pairing_table {
  basis, by_listing, by_number, by_time, camera_names, renames, shown, zipped,
}

with test_tabs

fn mac_names(space: Str) -> List<Text> {
  ["9.58.01 AM", "11.59.30 AM", "12.00.05 PM", "1.02.11 PM"].map(
    time => "Screenshot 2027-01-09 at {time.replace(" ", space)}.png"
  )
}

test "Capture says that she can name everything afterward" {
  expect open_shop().has_text(css(".viewfinder"), "name everything afterward in Check folder")
}

test "a Mac's pictures go by time, and nothing is missing once they're renamed" {
  set_time_limit(120s)
  tab = open_finished_shop()
  saved = tab.stored(:unsent, "project")
  names = mac_names(each(" ", "\u{202f}"))
  list_files(tab, [names[3], names[1], names[2], names[0]])
  expect basis(tab) == by_time and scripted(tab) == zipped(names, a_to_d)
  expect tab.texts(css(".pairing .shot"))
    == ["Home, English", "Cart, English", "Cart, Arabic", "Home, Arabic"]
  expect tab.is_visible("4 missing") and tab.is_visible("4 unexpected files")
  tab.click("Name them")
  expect tab.is_focused(css(".pairing")) and tab.stored(:unsent, "project") == saved
  list_files(tab, a_to_d)
  expect tab.is_visible("Nothing is missing") and tab.count(css(".pairing")) == 0
}

test "different tools' pictures go by time, and numbered ones by number" {
  set_time_limit(120s)
  tab = open_finished_shop()
  names: List<Text> = [
    "Simulator Screenshot - iPad - 2027-01-10 at 08.00.00.png",
    "Screenshot_20270109-101503.png",
    "Screenshot 2027-01-09 101502.png",
    "Screenshot from 2027-01-09 10-15-01.png",
  ]
  list_files(tab, names)
  expect basis(tab) == by_time and renames(tab, names.reversed())
  list_files(tab, [10, 11, 8, 9].map(n => "Screenshot ({n}).png"))
  expect basis(tab) == by_number and renames(tab, [8, 9, 10, 11].map(n => "Screenshot ({n}).png"))
}

test "Chinese times in the evening, or after midnight, go by time" {
  set_time_limit(120s)
  tab = open_finished_shop()
  names = each(
    ["下午6.58.10", "下午6.59.20", "晚上7.00.30", "晚上7.01.40"],
    ["凌晨12.58.10", "凌晨12.59.20", "凌晨1.00.30", "凌晨1.01.40"],
  ).map(time => "截圖 2027-01-09 {time}.png")
  list_files(tab, names.sorted())
  expect basis(tab) == by_time and renames(tab, names)
  expect tab.count(css(".doubt")) == 0
}

test "she's told that the order is in doubt if a time may have been misread" {
  set_time_limit(120s)
  tab = open_finished_shop()
  times = ["11.58.00 SA", "11.59.00 SA", "1.00.00 CH", "1.01.00 CH"]
  list_files(tab, times.map(time => "Ảnh màn hình 2027-01-09 lúc {time}.png"))
  expect not tab.screen().contains(by_time) and has_script(tab)
  expect tab.has_text(css(".doubt"), "The order of the pictures is in doubt")
  list_files(tab, times.map(time => "Capture 09-01-2027 {time}.png"))
  expect basis(tab) == by_listing and tab.count(css(".doubt")) == 1
}

test "other names keep the listing's order, and reach the script as they're written" {
  set_time_limit(120s)
  tab = open_finished_shop()
  names: List<Text> = ["-n.png", "it's $(touch x).png", "d.png", each("c.png", "e\u{301}cran.png")]
  list_files(tab, names)
  expect basis(tab) == by_listing and renames(tab, names)
}

test "there's no script while the counts differ, even for a misnamed file" {
  set_time_limit(120s)
  tab = open_finished_shop()
  list_files(tab, camera_names(1, 5, ending: "PNG") + ["logo.svg"])
  expect tab.has_text(css(".outcome"), "You have 5 pictures for 4 shots,") and not has_script(tab)
  expect shown(tab) == zipped(camera_names(1, 5, ending: "PNG"), a_to_d + ["Not renamed"])
  list_files(tab, ["IMG_1.png", "Shop Cart Arabic.png"])
  expect tab.has_text(css(".outcome"), "You have 1 picture for 3 shots,") and not has_script(tab)
  expect shown(tab) == zipped(
    ["IMG_1.png", "No picture", "No picture", "Shop Cart Arabic.png"],
    [shot_a, shot_b, shot_d, shot_c],
  )
}

fn retake_a(tab: BrowserTab) {
  for label in ["Plan", "Retake {shot_a}", "Capture", "Captured"] { tab.click(label) }
}

test "a retaken shot comes last, and is named if its old file is in the way" {
  set_time_limit(120s)
  tab = open_finished_shop()
  retake_a(tab)
  tab.reload()
  list_files(tab, camera_names(2, 5))
  expect renames(tab, camera_names(2, 5), [shot_b, shot_c, shot_d, shot_a])
  list_files(tab, a_to_d + ["IMG_5.png"])
  expect tab.is_visible("There's nothing to rename.") and not has_script(tab)
  expect tab.texts(css(".retaken li")) == [shot_a]
  list_files(tab, camera_names(2, 5) + ["Shop Home English.png"])
  expect tab.texts(css(".retaken li")) == ["{shot_a}, listed as Shop Home English.png"]
  list_files(tab, camera_names(2, 4) + [shot_a])
  expect tab.count(css(".retaken")) == 0 and has_script(tab)
}

const mixed: List<Text> = [shot_a, "Shop Cart Arabic.png", "IMG_1.png", "IMG_2.png"]

test "a misnamed file is renamed too, unless another resembles its shot" {
  set_time_limit(120s)
  tab = open_finished_shop()
  list_files(tab, mixed)
  expect renames(tab, ["IMG_1.png", "IMG_2.png", "Shop Cart Arabic.png"], [shot_b, shot_d, shot_c])
  list_files(tab, mixed + ["shop_cart_arabic@2x.png"])
  expect scripted(tab) == [("IMG_1.png", shot_b), ("IMG_2.png", shot_d)]
  expect tab.count(css(".contested")) == 2
}

fn rule_out_b(tab: BrowserTab) {
  for label in ["Set up", "Add a rule"] { tab.click(label) }
  for label in ["Cart", "English"] { tab.click(role(:checkbox, label)) }
  tab.click("Save the rule")
}

test "a shot that a rule hides keeps its place, and its name is nowhere" {
  set_time_limit(120s)
  tab = open_finished_shop()
  rule_out_b(tab)
  list_files(tab, camera_names(1, 4))
  expect shown(tab) == zipped(camera_names(1, 4), [shot_a, "Not renamed", shot_c, shot_d])
  expect tab.texts(css(".pairing .shot"))[1] == "No longer needed"
  expect scripted(tab) == [("IMG_1.png", shot_a), ("IMG_3.png", shot_c), ("IMG_4.png", shot_d)]
  expect not tab.screen().contains(shot_b) and not tab.screen().contains("Cart, English")
  expect not tab.downloads()[0].body.contains(shot_b)
  list_files(tab, camera_names(1, 3) + [shot_b])
  expect renames(tab, camera_names(1, 3), [shot_a, shot_c, shot_d])
}

test "the rest are ordered as if a file that she leaves out weren't there" {
  set_time_limit(120s)
  tab = open_finished_shop()
  list_files(tab, [10, 11, 8, 9].map(n => "Screenshot ({n}).png") + ["logo.png"])
  expect basis(tab) == by_listing and not has_script(tab)
  tab.click("Leave out logo.png")
  expect basis(tab) == by_number and renames(tab, [8, 9, 10, 11].map(n => "Screenshot ({n}).png"))
  expect tab.is_visible("5 unexpected files")
}

test "a file with no time puts the order in doubt until she leaves it out" {
  set_time_limit(120s)
  tab = open_finished_shop()
  names = ["15.02", "15.40", "16.31", "17.05"].map(time => "Screenshot 2027-01-09 at 10.{time}.png")
  list_files(tab, names + ["logo.png"])
  expect basis(tab) == by_listing and tab.count(css(".doubt")) == 1
  expect tab.has_text(css(".outcome"), "You have 5 pictures for 4 shots,") and not has_script(tab)
  tab.click("Leave out logo.png")
  expect basis(tab) == by_time and tab.count(css(".doubt")) == 0 and renames(tab, names)
}

test "a file in another format isn't renamed, though its shot then waits for no picture" {
  set_time_limit(120s)
  tab = open_finished_shop()
  list_files(tab, ["shop_home_english.jpg"] + camera_names(1, 3) + ["IMG_4.webp"])
  expect tab.is_visible("4 missing") and tab.is_visible("5 unexpected files")
  expect tab.texts(css(".strays small"))[0] == "It may need renaming to {shot_a}"
  expect renames(tab, camera_names(1, 3), [shot_b, shot_c, shot_d])
}

test "a file stays left out until she puts it back or the listing changes" {
  set_time_limit(120s)
  tab = open_finished_shop()
  names = camera_names(1, 5, ending: "PNG")
  list_files(tab, names + ["logo.svg"])
  tab.double_click("Leave out IMG_2.PNG")
  for screen in ["Capture", "Check folder"] { tab.click(screen) }
  expect renames(tab, [names[0], names[2], names[3], names[4]])
  tab.click("Put back IMG_2.PNG")
  expect not has_script(tab)
  tab.click("Leave out all files before IMG_3.PNG")
  expect tab.texts(css(".left-out .name")) == names[..2]
  expect tab.has_text(css(".outcome"), "You have 3 pictures for 4 shots,")
  list_files(tab, names)
  expect tab.has_text(css(".outcome"), "You have 5 pictures for 4 shots,")
}

test "the shots that she leaves out stay ticked, and stay out when the kit is edited" {
  set_time_limit(120s)
  tab = open_finished_shop()
  saved = tab.stored(:unsent, "project")
  names = camera_names(1, 2, ending: "PNG")
  list_files(tab, names)
  tab.click("Leave out all shots before shot 3: Cart, Arabic")
  expect renames(tab, names, [shot_c, shot_d]) and tab.stored(:unsent, "project") == saved
  tab.click("Put back Home, English")
  tab.click("Leave out shot 2: Cart, Arabic")
  expect renames(tab, names, [shot_a, shot_d])

  for label in ["Set up", "Add a setting"] { tab.click(label) }
  enter(tab, "Options of Unnamed setting", "Phone")
  _ = keep_them(tab)
  tab.click("Check folder")
  expect renames(tab, names, ["shop_home_english_phone.png", "shop_home_arabic_phone.png"])
  tab.click("Put them all back")
  expect tab.has_text(css(".outcome"), "You have 2 pictures for 4 shots,")
}

test "leaving out one lookalike lets the other be renamed, and leaving out both makes its shot wait" {
  set_time_limit(120s)
  tab = open_finished_shop()
  list_files(tab, mixed + ["shop_cart_arabic@2x.png"])
  tab.click("Leave out Shop Cart Arabic.png")
  expect renames(
    tab,
    ["IMG_1.png", "IMG_2.png", "shop_cart_arabic@2x.png"],
    [shot_b, shot_d, shot_c],
  )
  tab.click("Leave out shop_cart_arabic@2x.png")
  expect tab.has_text(css(".outcome"), "You have 2 pictures for 3 shots,")
}

test "she can put back the only picture, or a shot that's no longer needed" {
  set_time_limit(120s)
  tab = open_finished_shop()
  rule_out_b(tab)
  list_files(tab, camera_names(1, 1))
  for label in ["Leave out shot 2: No longer needed", "Leave out IMG_1.png"] { tab.click(label) }
  expect tab.texts(css(".left-out .name")) == ["IMG_1.png", "No longer needed"]
  for label in ["Put back IMG_1.png", "Put back No longer needed"] { tab.click(label) }
  expect tab.has_text(css(".outcome"), "You have 1 picture for 4 shots,")
}

// A black bitmap that's 256 pixels high. The width has to be a multiple of 4.
fn bitmap(width: u32) -> List<u8> {
  var bytes = "BM".bytes.list()
  for field in [26 + width * 768, 0, 26, 12, width | (256 << 16), 1 | (24 << 16)] {
    bytes.put_le32(field)
  }

  bytes + List.filled(width * 768, u8(0))
}

// Each file is a picture of the given width, by which a test can tell it.
fn drop(tab: BrowserTab, files: List<(Text, u32)>) {
  for (name, width) in files { tab.add_file(name, "image/bmp", bitmap(width)) }
  tab.click("Check folder")
  tab.drop_files(css(".drop-zone h2"), files.map(((name, _)) => name[..]))
}

test "each row shows the picture that she dropped, which she can enlarge" {
  set_time_limit(120s)
  tab = open_finished_shop()
  tab.resize(1200, 1600)
  names = mac_names("\u{202f}")
  drop(tab, [(names[3], 256), (names[1], 128), (names[2], 192), (names[0], 64)])
  expect scripted(tab) == zipped(names, a_to_d)
  expect tab.bounding_boxes(css(".thumbnail img")).map(it => it.width) == [16.0, 32.0, 48.0, 64.0]

  tab.click("Enlarge {names[1]}")
  expect tab.texts(css("dialog h2")) == ["Cart, English"]
  wait(1s)
  enlarged = tab.bounding_box(css("dialog img"))
  expect (enlarged.width, enlarged.height) == (128.0, 256.0)
  tab.click("Close")
  list_files(tab, names)
  expect tab.count(css(".pairing img")) == 0 and has_script(tab)
}

test "a dropped file's name is taken whole, even if a listing would be cut there" {
  set_time_limit(120s)
  tab = open_finished_shop()
  names: List<Text> = ["a  x.png", "b  x.png", "c\\x.png", "d.png e.png"]
  drop(tab, (names + ["._a  x.png", "Shop Cart Arabic.txt"]).map(name => (name, 20)))
  expect scripted(tab) == zipped(names, a_to_d)
}

test "the table fits a phone" {
  set_time_limit(120s)
  tab = open_finished_shop()
  tab.resize(360, 740)
  drop(tab, mac_names(" ").map(name => (name, 20)))
  expect has_script(tab) and not tab.overflows_horizontally(css("html"))
}

fn waiting(tab: BrowserTab) -> List<Text> {
  list_files(tab, camera_names(1, 1))
  tab.texts(css(".pairing .shot"))
}

fn saved_file(tab: BrowserTab) -> List<u8> {
  choose(tab, "Save to a file")
  tab.downloads().last()?.body else panic("nothing was downloaded")
}

test "the order of her ticks survives edits, Undo, a reload and a saved file" {
  set_time_limit(120s)
  tab = open_finished_shop()
  retake_a(tab)
  retaken: List<Text> = ["Cart, English", "Cart, Arabic", "Home, Arabic", "Home, English"]
  relabel(tab, "Screen", "Cart", "Basket")
  _ = keep_them(tab)
  enter(tab, "Options of Language", "Hebrew")
  expect waiting(tab) == retaken.map(it => it.replace("Cart", "Basket"))
  for _ in 0..2 { tab.click("Undo") }
  expect waiting(tab) == retaken

  other = open_tab("/", browser: "laptop")
  open_file(other, saved_file(tab))
  other.reload()
  expect waiting(other) == retaken
  for _ in 0..2 { tab.click("Undo") }
  expect waiting(tab) == retaken[3..] + retaken[..3]
}

// Two sets are equal whatever their order, so the page could take this for no change.
test "a file that differs only in the order of its ticks is opened, and that can be undone" {
  set_time_limit(120s)
  tab = open_finished_shop()
  file = saved_file(tab).utf8_lossy()
  swapped = file.replace("[2,5],[3,5]", "[3,5],[2,5]")
  expect swapped != file
  for contents in [swapped, file] {
    open_file(tab, contents)
    tab.click("Replace it")
    expect waiting(tab)[0] == if contents == file { "Home, English" } else { "Cart, English" }
  }

  second = open_tab("/")
  expect waiting(second)[0] == "Home, English"
  tab.click("Undo")
  expect waiting(tab)[0] == "Cart, English" and waiting(second)[0] == "Cart, English"
}
