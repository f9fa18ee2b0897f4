// What people and tools add to a name that's otherwise right, such as @2x, "copy" and (1).
import ./names { format_of }

// It may have several parts, as 12.9 and its word "12-9" do.
pub fn is_number(word: Str) -> Bool {
  not word.is_empty() and word.bytes.all(byte => byte is '0'..='9' | '.' | '-')
}

// A mark that's a word, which may be a second ending.
pub fn is_mark(word: Str) -> Bool {
  word is "copy" | "final"
    or is_number(word.strip_suffix("x") else "")
    or is_number(word.strip_prefix("v") else "")
    or format_of(".{word}") is not none
}

// Where a number that may count copies stands. The first three are at the end of a name that spells
// a shot, and the others in one that's read a word at a time.
pub type Spot = last_in_brackets | last_after_space | last_after_dash | in_brackets | among_words

// The more that a number could be something else, the shorter it has to be. One that's too long to
// be taken off the end of a name isn't refused for good, since the name is then read by its words.
table is_copy_number_size(spot: Spot, size: Int) -> Bool {
  // "shop_home (1234)" or "shop_home@3". No shot's name has those signs.
  :last_in_brackets | _     => true
  // "shop_home 12". A longer one may be a tool's counter, or a size.
  :last_after_space | 1..=2 => true
  // "shop_home-2". Options' words have dashes too, as "ios-17" does.
  :last_after_dash  | 1     => true
  // "Shop Home (123)". A longer one is more likely a year, as in "iPhone SE (2022)".
  :in_brackets      | 1..=3 => true
  // "Shop Home 12" or "shop_home_12", if no option has that word. This is the limit after a space.
  :among_words      | 1..=2 => true
  _                 | _     => false
}

pub fn is_copy_number(word: Str, spot: Spot) -> Bool {
  is_number(word) and is_copy_number_size(spot, word.size)
}

// This is none if the name doesn't end in a mark or a copy's number.
pub fn without_last_mark(stem: Str, kit_has_name: Bool) -> Str? {
  at = try stem.bytes.find_last_where(byte => byte is ' ' | '_' | '-' | '@' | '(' | '.')
  (before, last) = (stem[..at].trim(), stem[at + 1..].replace(")", "").lower_ascii())

  // "shop_home 2" is a copy, but "shop 2" is how tools number pictures.
  may_be_copy = before.has('_') or before.has(' ') or not kit_has_name
  is_counted = match stem[at] {
    '(' | '@' => is_copy_number(last, :last_in_brackets)
    ' ' => may_be_copy and is_copy_number(last, :last_after_space)
    '-' => may_be_copy and is_copy_number(last, :last_after_dash)
    else => false
  }

  if is_counted or last.is_empty() or is_mark(last) { before } else { none }
}

pub fn without_bracketed_copy_numbers(stem: Str) -> Text {
  stem.split('(')
    .map(part => match part.cut(')') {
      (number, some(after)) if is_copy_number(number, :in_brackets) => Text(after)
      else => Text(part)
    })
    .join(" ")
}

// Whether a bare number is all that follows the name. This has no limit, since it doesn't take the
// number for a copy's. It only says that the number could be read as an option too.
pub fn ends_in_bare_number(stem: Str) -> Bool {
  is_number(stem.cut(' ').1 else stem.cut_last('-').1 else "")
}
