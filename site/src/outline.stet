// A file's name, spelled as options' words are, so that those can be found in it.
import ./cut_name { cut_inside_numbers }
import ./words { Word, slug }

// Each run of letters and digits is followed by one of three signs. That's an underscore where the
// name has one and at its end, a dot inside a number that mustn't be split, and otherwise a dash.
// So "Shop_Sign In 10:15" is "shop_sign-in-10.15_".
pub fn outline(stem: Str, finds_stamps: Bool) -> Text {
  pieces = cut_inside_numbers(stem, cuts_stamps: finds_stamps)
  pieces.map(piece => piece.split('_').map(slug).join("_")).join(".") + "_"
}

fn is_sign(byte: u8) -> Bool { byte is '-' | '_' | '.' }

// A word has only dashes.
pub fn as_one_word(outlined: Str) -> Text { outlined.replace("_", "-").replace(".", "-") }

// A word's dash may be any sign there, and some sign has to follow the word.
pub fn begins_with_word(outlined: Str, word: Str) -> Bool {
  outlined.size > word.size and is_sign(outlined[word.size]) and every at in 0..word.size {
    outlined[at] == word[at] or (word[at] == '-' and is_sign(outlined[at]))
  }
}

// One word, or one whole number, date or time.
pub fn first_run(outlined: Str) -> Str { outlined.cut('_').0.cut('-').0 }

// A term is an option's word or else a run. It `ends_part` if an underscore follows it.
pub data Term { text: Word, is_option: Bool, ends_part: Bool }

// `known` has the options' words.
pub fn terms(outlined: Str, known: [Word]) -> List<Term> {
  var found = List<Term>(), rest = outlined
  while not rest.is_empty() {
    // "phone-landscape" is one word if it can be, but "phone_landscape" is two if it can be.
    option = known
      .filter(word => begins_with_word(rest, word) and rest[word.size] != '.')
      .max_by(word => (word == rest.cut('_').0, word.size))
    text = option else first_run(rest)
    if not text.is_empty() {
      found.push(Term { text, is_option: option is not none, ends_part: rest[text.size] == '_' })
    }

    rest = rest[text.size + 1..]
  }

  found
}
