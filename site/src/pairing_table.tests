// What the tests of "Name your pictures" share.
import test_tabs { BrowserTab, css }
import ./pages { a_to_d, scripted }

pub fn camera_names(first: Int, last: Int, ending: Str = "png") -> List<Text> {
  List.filled_by(last - first + 1, n => "IMG_{first + n}.{ending}")
}

pub fn zipped(old_names: List<Text>, new_names: List<Text>) -> List<(Text, Text)> {
  expect old_names.size == new_names.size
  List.filled_by(old_names.size, at => (old_names[at], new_names[at]))
}

pub fn shown(tab: BrowserTab) -> List<(Text, Text)> {
  zipped(tab.texts(css(".pairing .old")), tab.texts(css(".pairing .new")))
}

// The table has just these pairs, and so does the script.
pub fn renames(tab: BrowserTab, old_names: List<Text>, new_names: List<Text> = a_to_d) -> Bool {
  expect shown(tab) == zipped(old_names, new_names)
  scripted(tab) == shown(tab)
}

pub fn basis(tab: BrowserTab) -> Text { tab.texts(css(".basis")).join("") }

pub const by_time = "The pictures go by the time in their names."
pub const by_number = "The pictures go by the number in their names."
pub const by_listing = "The pictures keep the listing's order."
