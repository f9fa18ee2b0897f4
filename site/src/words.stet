// The words that file names are made of.
import text_search
import unicode

// An underscore goes between the words of a file name, so no word may hold one.
pub type Word = Text where not it.has('_'), "can't hold an underscore"

// Spells a label in a way that any disk or web server will take, as in "Sign in" to "sign-in".
// It's in lower case since many disks can't tell two names apart by case.
pub fn slug(label: Str) -> Text {
  // Folding alone would leave Cherokee in upper case.
  folded = unicode.lower(text_search.fold(unicode.name_key(label)))
  unicode.split_where(folded, c => not is_kept(c)).filter(part => not part.is_empty()).join("-")
}

fn is_kept(c: Char) -> Bool {
  unicode.is_letter(c) or unicode.is_digit(c) or unicode.mark_category(c) is not none
}

// Different labels can have one slug, as "C++" and "C#" do, so the later ones get a number.
pub fn unused_word(label: Str, taken: [Word]) -> Word {
  claim not taken.has(result)

  spelled = slug(label)
  base = if spelled.is_empty() { "option" } else { spelled }
  var word: Word = copy base, number = 1
  while taken.has(word) {
    number += 1
    word = "{base}-{number}"
  }

  word
}

expect slug("  Sign in / Sign up ") == "sign-in-sign-up"
expect slug("Français_CA") == "francais-ca"
expect slug("../iPad 12.9\"") == "ipad-12-9"
expect slug("日本語") == "日本語"
expect slug("Ꭺ") == "ꭺ"
expect unused_word("C#", ["c", "c-2"]) == "c-3"
expect unused_word("🙂", []) == "option"

test "a word holds nothing that a disk would refuse or change" (label: Text) {
  word = unused_word(label, [])
  expect not word.is_empty() and word == unicode.lower(word)
  expect not word.bytes.any(byte => byte < 0x21 or `/\:*?"<>|._`.has(byte))
}
