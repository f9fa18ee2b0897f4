// The words that file names are made of.
import text_search
import unicode

// An underscore goes between the words of a file name, so no word may hold one.
pub type Word = Text where not it.has('_'), "can't hold an underscore"

// A saved word may have been written by hand, so a file name only takes one that has passed this.
pub type FitWord = Word where is_fit(it)

pub fn is_fit(word: Str) -> Bool {
  not word.is_empty()
    and word.bytes.all(byte => byte is 'a'..='z' | '0'..='9' | '-' or byte >= 0x80)
    and word.chars.all(c => c == '-' or is_kept(c))
}

// What's left of a word on a disk that ignores case, and how accents are stored. This is Unicode's
// canonical caseless match.
pub fn on_disk(word: Str) -> Text { unicode.nfd(unicode.fold_full(unicode.nfd(word))) }

// Spells a label in a way that any disk or web server will take, as in "Sign in" to "sign-in".
// It's in lower case since many disks can't tell two names apart by case.
pub fn slug(label: Str) -> Text {
  // Folding alone would leave Cherokee in upper case.
  folded = unicode.lower(text_search.fold(unicode.name_key(label)))

  // An emoji often ends in a mark that can't be seen, and a mark needs a letter to sit on.
  unicode
    .split_where(folded, c => not is_kept(c) or unicode.is_default_ignorable(c))
    .map(part => unicode.split_prefix_where(part, is_combining).1)
    .filter(part => not part.is_empty())
    .join("-")
}

fn is_kept(c: Char) -> Bool {
  unicode.is_letter(c) or unicode.is_digit(c) or is_combining(c)
}

fn is_combining(c: Char) -> Bool { unicode.mark_category(c) is not none }

// Different labels can have one slug, as "C++" and "C#" do, so the later ones get a number.
pub fn unused_word(label: Str, taken: [Word]) -> FitWord {
  claim every word in taken { on_disk(word) != on_disk(result) }

  keys = Set.of(taken.map(word => on_disk(word)))
  spelled = slug(label)
  base = if spelled.is_empty() { "option" } else { spelled }
  var word: FitWord = copy base, number = 1
  while keys.has(on_disk(word)) {
    number += 1
    word = "{base}-{number}"
  }

  word
}

expect slug("  Sign in / Sign up ") == "sign-in-sign-up"
expect slug("Français_CA") == "francais-ca"
expect slug("../iPad 12.9\"") == "ipad-12-9"
expect slug("日本語") == "日本語"
expect slug("हिन्दी") == "हिन्दी"
expect slug("Step 1\u{fe0f}\u{20e3}") == "step-1"
expect slug("Ꭺ") == "ꭺ"
expect unused_word("C#", ["c", "c-2"]) == "c-3"
expect unused_word("🙂", []) == "option"

test "a word holds nothing that a disk would refuse or change" (label: Text) {
  word = unused_word(label, [])
  expect not word.is_empty() and word == unicode.lower(word)
  expect not word.bytes.any(byte => byte < 0x21 or `/\:*?"<>|._`.has(byte))
}

// A label that made an unfit word would stop the edit, so this tries every character that there is.
test "every character can be in a label" {
  block = each(0..0x110)
  var label = ""
  for code in block * 0x1000..(block + 1) * 0x1000 {
    if Char.of(code) is some(c) { label.push_char(c) }
  }

  word = unused_word(label, [])
  expect word == unicode.lower(word)
}

// A mark that isn't on a letter or a digit can hardly be seen either.
test "no character in a label puts something in a word that she can't see" {
  block = each(0..0x110)
  var label = ""
  for code in block * 0x1000..(block + 1) * 0x1000 {
    if Char.of(code) is some(c) { label.add("{c}a{c} ") }
  }

  for part in slug(label).split('-') {
    expect not part.chars.any(c => unicode.is_default_ignorable(c))
    expect unicode.split_prefix_where(part, c => unicode.mark_category(c) is not none).0 == ""
  }
}

test is_fit {
  "ipad-12-9"  => true
  "हिन्दी"      => true
  ""           => false
  "Dark"       => false
  "a b"        => false
  "a\u{a0}b"   => false
  "a\u{202e}b" => false
  ".."         => false
  "a/b"        => false
}
