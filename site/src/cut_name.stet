// A file's name, cut at its numbers.
import unicode

// A name without its ending, cut at its runs of digits. There's a gap before each number, and one
// after the last. `twin` is the "(2)" that a tool adds when a name is taken, or "".
pub data CutName { gaps: List<Text> = [""], numbers: List<Text> = [], twin: Text = "" }

pub fn CutName.new(name: Str) -> CutName {
  stem = unicode.nfc(name.cut_last('.').0)
  if stem.cut_last('(') is (before, some(inside))
      and inside.cut(')') is (digits, some(after))
      and not digits.is_empty()
      and digits.bytes.all(byte => byte.is_digit()) {
    return CutName { ..CutName.of_stem("{before.trim()}{after}"), twin: digits }
  }

  CutName.of_stem(stem)
}

fn CutName.of_stem(stem: Str) -> CutName {
  var cut = CutName {}, is_in_number = false
  for c in stem.chars {
    if c is '0'..='9' and not is_in_number {
      cut.numbers.push("")
      cut.gaps.push("")
    }

    is_in_number = c is '0'..='9'
    edit texts = if is_in_number { cut.numbers } else { cut.gaps }
    texts[texts.size - 1].push_char(c)
  }

  cut
}

// A text that sorts as the number does, however long that is. No digits at all come before 0.
fn value_of(digits: Str) -> Text {
  if digits.is_empty() { return "" }
  start = digits.bytes.find_where(byte => byte != '0') else digits.size
  "{(digits.size - start).zero_pad(10)}{digits[start..]}"
}

pub fn CutName.values(self) -> List<Text> { @numbers.map(value_of) + [value_of(@twin)] }

// This sorts as the name's numbers do, from the first on.
pub fn values_of(name: Str) -> Text { CutName(name).values().join("") }

// Whether this gap and the next join three numbers into one, as in 10.15.01, 10h15m01 or
// 2027年1月9.
pub fn CutName.joins_three(self, at: Int) -> Bool {
  gaps = @gaps[at..at + 2]
  gaps.all(gap => gap.char_count() <= 2)
    and (gaps[0] == gaps[1] or gaps.all(gap => gap.chars.any(c => unicode.is_letter(c))))
}

// Whether three numbers from here on look like a time, or like a date in any order.
pub fn CutName.has_stamp_shape(self, at: Int) -> Bool {
  [a, b, c, ..] = @numbers[at..] else return false
  (a.size, b.size, c.size) is (1 | 2, 2, 2) | (4, 1 | 2, 1 | 2) | (1 | 2, 1 | 2, 4)
    and @joins_three(at + 1)
    and @gaps[at + 1] != " "
}

// Cuts a name at the gaps that are inside a number such as 10.15 or 10:15, and if `cuts_stamps`,
// inside any date or time too.
pub fn cut_inside_numbers(stem: Str, cuts_stamps: Bool) -> List<Text> {
  cut = CutName.of_stem(stem)
  var pieces: List<Text> = [cut.gaps[0]]
  for at, number in cut.numbers {
    gap = cut.gaps[at + 1]
    is_inside = (gap is "." | ":" and at + 1 < cut.numbers.size)
      or (cuts_stamps and (cut.has_stamp_shape(at) or (at > 0 and cut.has_stamp_shape(at - 1))))
    pieces[pieces.size - 1] += number
    if is_inside { pieces.push("") } else { pieces[pieces.size - 1] += gap }
  }

  pieces
}
