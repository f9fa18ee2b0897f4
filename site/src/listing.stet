// Finds the pictures' names in whatever she pastes: the output of ls, dir, tree or find, or paths
// copied from a file manager. A name is kept whole, so "Copy of a.png" never passes for "a.png".
import unicode

const extensions = [
  "png", "jpg", "jpeg", "webp", "avif", "heic", "gif", "tif", "tiff", "bmp", "svg", "pdf",
]

const name_endings = ascii_set(" \t\r\"'`,;*@")

// The folder check goes by `names`. Each has its accents composed, and starts after anything that
// could be a column, even a screenshot's own time. A script has to find the files on her disk, so
// it goes by `whole_names`, which keep such a time, and store their accents as the listing does.
pub data Listing { names: List<Text> = [], whole_names: List<Text> = [] }

pub fn Listing.of_text(text: Str) -> Listing {
  var listing = Listing {}
  for line in text.lines() {
    for entry in entries(line) {
      (name, whole) = names_in(entry.trim())
      if not is_hidden(name) { listing.names.push(unicode.nfc(name)) }
      if not is_hidden(whole) { listing.whole_names.push(whole) }
    }
  }

  listing
}

// A text doesn't always show where a name begins and ends, but a dropped file's is known.
pub fn Listing.of_dropped(files: [Text]) -> Listing {
  var listing = Listing {}
  for file in files {
    names = Listing.of_text(file).names
    if not names.is_empty() and not is_hidden(file) { listing.whole_names.push(file) }
    listing.names.append(names)
  }

  listing
}

// A file such as the "._a.png" that a Mac leaves on a stick isn't one of hers.
fn is_hidden(name: Str) -> Bool { name.starts_with(".") }

// Returns the name after all that could be a column, and the whole name.
fn names_in(entry: Str) -> (Text, Text) {
  words = entry.replace("\t", "  ").split(' ').map(word => Text(word))
  name = name_after(entry, words, words.size)
  (name, if own_time(words) is some(at) { name_after(entry, words, at) } else { name })
}

fn name_after(entry: Str, words: [Text], column_limit: Int) -> Text {
  without_marks(without_folders(without_columns(words, column_limit) else entry))
}

// A line may have several names, so this cuts it after each picture's extension.
fn entries(line: Str) -> List<Str> {
  var found = List<Str>(), start = 0
  for end in 0..=line.size {
    is_break = end == line.size or name_endings.has(line[end])
    if is_break and has_picture_extension(line.bytes[start..end]) {
      found.push(line[start..end])
      start = end
    }
  }

  found
}

fn has_picture_extension(text: [u8]) -> Bool {
  (_, some(extension)) = text.last_items(5).cut_last('.') else return false
  extensions.any(known => extension.equals_no_case_ascii(known))
}

// A long listing has a date and a size before the name. Those end at a wide gap or at a time of
// day, which may still have a number after it. This is none if the first `limit` words have
// neither.
fn without_columns(words: [Text], limit: Int) -> Text? {
  last = try words[..limit].find_last_where(word => word.is_empty() or is_time(word))
  after = words[last + 1..]
  rest = after[leading_count(after, word => word == "AM" or word == "PM" or is_time_zone(word))..]
  rest[last_column_size(words[..=last], rest)..].join(" ")
}

// The position of the time in a name that ends as "1:02:11 PM (2).png" does.
fn own_time(words: [Text]) -> Int? {
  at = try words.find_last_where(word => is_time(word))
  is_own = words[at].split(':').list().size == 3 and words[at + 1..].all(word => {
    word.cut('.').0.lower_ascii() is "am" | "pm" or word.starts_with("(")
  })

  if is_own { at } else { none }
}

// How many of the remaining words are a size or a year. Any other number is part of the name.
fn last_column_size(before: [Text], rest: [Text]) -> Int {
  if not is_column_number(rest[0])
      or not before.any(word => is_column_number(word) or is_time(word)) {
    return 0
  }

  // ls has given the size already, so only a year can follow.
  if before.any(word => is_file_mode(word)) {
    return if rest[0].size == 4 { 1 } else { 0 }
  }

  // A size may be written as 20 481.
  if rest[0].size > 3 { return 1 }
  1 + leading_count(rest[1..], word => word.size == 3 and is_column_number(word))
}

fn leading_count(words: [Text], is_counted: fn(Text) -> Bool) -> Int {
  words.find_where(word => not is_counted(word)) else panic("the last word has the extension")
}

fn is_file_mode(word: Str) -> Bool {
  word.size >= 10 and word.bytes[1..10].all(byte => "rwxst-".has(byte))
}

fn is_time(word: Str) -> Bool { word.has(':') and is_column_number(word.replace(":", "")) }

fn is_time_zone(word: Str) -> Bool {
  word.size == 5 and word[0] is '+' | '-' and word.bytes[1..].all(byte => byte.is_digit())
}

// Such as a size, which may be written as 20,481.
fn is_column_number(word: Str) -> Bool {
  not word.is_empty()
    and word.chars.all(c => c is '0'..='9' | ',' | '.' | '+' | '\'' | '’' | '\u{a0}' | '\u{202f}')
}

// A terminal writes a space in a path as "\ ", which isn't a Windows folder's end.
fn without_folders(path: Str) -> Text {
  plain = path.replace("\\ ", " ").replace("\\", "/")
  plain.cut_last('/').1 else plain
}

// Takes off quotes, bullets, and the branches that tree draws.
fn without_marks(entry: Str) -> Text {
  (marks, _) =
    unicode.split_prefix_where(entry, c => not unicode.is_letter(c) and not unicode.is_digit(c))
  last = marks.bytes.find_last_where(byte => name_endings.has(byte)) else return entry
  entry[last + 1..]
}
