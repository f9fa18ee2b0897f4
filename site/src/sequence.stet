// The order in which pictures were taken, going by the names that a screenshot tool gave them.
import unicode

pub type Basis = time | number | listing

// The order `is_in_doubt` if some name has a time, and any may have been misread or missed.
pub data Sequence { basis: Basis, names: List<Text>, is_in_doubt: Bool = false }

pub fn sequence(names: [Text]) -> Sequence {
  claim is_permutation(result.names, names)
  claim (result.basis == :time) == every name in names { stamp_of(name) is not none }
  claim if result.basis == :listing { result.names == names }
  claim if result.basis == :time {
    every at in 1..result.names.size {
      stamp_of(result.names[at - 1]) is some(a) and stamp_of(result.names[at]) is some(b) and a <= b
    }
  }

  claim if result.basis == :number {
    every at in 1..result.names.size {
      values_of(result.names[at - 1]) <= values_of(result.names[at])
    }
  }

  if names.all(name => stamp_of(name) is not none) {
    by_time = names.sorted_by(name => stamp_of(name) else panic("every name has one"))
    return Sequence { basis: :time, names: by_time }
  }

  if not differ_in_one_number(names) { return Sequence { basis: :listing, names } }
  Sequence { basis: :number, names: names.sorted_by(name => values_of(name)) }
}

// This sorts as the name's numbers do, from the first on.
fn values_of(name: Str) -> Text { Parts(name).values().join("") }

// A name without its ending, cut at its runs of digits. There's a gap before each number, and one
// after the last. `twin` is the "(2)" that a tool adds when a name is taken, or "".
type Parts { gaps: List<Text> = [""], numbers: List<Text> = [], twin: Text = "" }

fn Parts.new(name: Str) -> Parts {
  stem = unicode.nfc(name.cut_last('.').0)
  if stem.cut_last('(') is (before, some(inside))
      and inside.cut(')') is (digits, some(after))
      and not digits.is_empty()
      and digits.bytes.all(byte => byte.is_digit()) {
    return Parts { ..Parts.of_stem("{before.trim()}{after}"), twin: digits }
  }

  Parts.of_stem(stem)
}

fn Parts.of_stem(stem: Str) -> Parts {
  var parts = Parts {}, is_in_number = false
  for c in stem.chars {
    if c is '0'..='9' and not is_in_number {
      parts.numbers.push("")
      parts.gaps.push("")
    }

    is_in_number = c is '0'..='9'
    edit texts = if is_in_number { parts.numbers } else { parts.gaps }
    texts[texts.size - 1].push_char(c)
  }

  parts
}

// A text that sorts as the number does, however long that is. No digits at all come before 0.
fn value_of(digits: Str) -> Text {
  if digits.is_empty() { return "" }
  start = digits.bytes.find_where(byte => byte != '0') else digits.size
  "{(digits.size - start).zero_pad(10)}{digits[start..]}"
}

fn Parts.values(self) -> List<Text> { @numbers.map(value_of) + [value_of(@twin)] }

fn differ_in_one_number(names: [Text]) -> Bool {
  first = Parts(names.first() else return false)
  first_values = first.values()
  var differing = Set<Int>()
  for name in names {
    parts = Parts(name)
    if parts.gaps != first.gaps { return false }
    for at, value in parts.values() {
      if value != first_values[at] { differing.add(at) }
    }
  }

  differing.size == 1
}

// The second of the day, and the digits of any fraction.
type TimeOfDay = (Int, Text)

// The date as in 20270109, the time, and all of the name's numbers, which settle a tie.
type Stamp = (Int, TimeOfDay, Text)

fn stamp_of(name: Str) -> Stamp? {
  var parts = Parts(name)

  // A tool may write the date and the time as one number.
  if parts.numbers.find_where(it => it.size >= 12 and packed_date(it[..8]) is not none)
      is some(at) {
    parts.numbers.insert(at + 1, Text(parts.numbers[at][8..]))
    parts.numbers[at].truncate(8)
    parts.gaps.insert(at + 1, "")
  }

  for start in 0..parts.numbers.size {
    (date, end) = parts.date_at(start) else continue
    for at in end..parts.numbers.size {
      if parts.time_at(at, follows_date: at == end) is some(time) {
        return (date, time, values_of(name))
      }
    }

    for at in 0..start {
      if parts.time_at(at, follows_date: false) is some(time) {
        return (date, time, values_of(name))
      }
    }
  }

  none
}

// Returns the date, and the position of the number after it.
fn Parts.date_at(self, at: Int) -> (Int, Int)? {
  if @numbers[at].size == 8 { return (try packed_date(@numbers[at]), at + 1) }
  [year, month, day, ..] = @numbers[at..] else return none
  if year.size != 4 or month.size > 2 or day.size > 2 or not @are_alike(at + 1) { return none }
  (try packed_date("{year}{month.pad_start(2, '0')}{day.pad_start(2, '0')}"), at + 3)
}

fn packed_date(digits: Str) -> Int? {
  date = try digits.to_int()
  if date >= 1000_00_00 and 1 <= date / 100 % 100 <= 12 and 1 <= date % 100 <= 31 {
    date
  } else {
    none
  }
}

// Whether this gap and the next join one date or time, as in 10.15.01, 10h15m01 or 2027年1月9.
fn Parts.are_alike(self, at: Int) -> Bool {
  gaps = @gaps[at..at + 2]
  gaps.all(gap => gap.char_count() <= 2)
    and (gaps[0] == gaps[1] or gaps.all(gap => gap.chars.any(c => unicode.is_letter(c))))
}

// Whether three numbers from here on look like a time, or like a date in any order.
fn Parts.has_stamp_shape(self, at: Int) -> Bool {
  [a, b, c, ..] = @numbers[at..] else return false
  (a.size, b.size, c.size) is (1 | 2, 2, 2) | (4, 1 | 2, 1 | 2) | (1 | 2, 1 | 2, 4)
    and @are_alike(at + 1)
    and @gaps[at + 1] != " "
}

// Cuts a name at the gaps that are inside a number such as 10.15 or 10:15, and if `cuts_stamps`,
// inside any date or time too.
pub fn cut_inside_numbers(stem: Str, cuts_stamps: Bool) -> List<Text> {
  parts = Parts.of_stem(stem)
  var pieces: List<Text> = [parts.gaps[0]]
  for at, number in parts.numbers {
    gap = parts.gaps[at + 1]
    is_inside = (gap is "." | ":" and at + 1 < parts.numbers.size)
      or (cuts_stamps and (parts.has_stamp_shape(at) or (at > 0 and parts.has_stamp_shape(at - 1))))
    pieces[pieces.size - 1] += number
    if is_inside { pieces.push("") } else { pieces[pieces.size - 1] += gap }
  }

  pieces
}

// A time with no seconds only counts just after the date, since it looks like much else.
fn Parts.time_at(self, at: Int, follows_date: Bool) -> TimeOfDay? {
  var (digits, end) = match @numbers[at..] {
    [packed, ..] if packed.size >= 6 => (copy packed, at + 1)
    [packed, ..] if packed.size == 5 => ("0{packed}", at + 1)
    [packed, ..] if packed.size == 4 and follows_date => ("{packed}00", at + 1)
    [hour, minute, second, ..]
      if hour.size <= 2 and minute.size == 2 and second.size == 2 and @are_alike(at + 1) =>
        ("{hour.pad_start(2, '0')}{minute}{second}", at + 3)
    [hour, minute, ..]
      if hour.size <= 2
        and minute.size == 2
        and follows_date
        and @gaps[at + 1].char_count() == 1
        and @gaps[at + 1] != " " => ("{hour.pad_start(2, '0')}{minute}00", at + 2)
    else => return none
  }

  if end < @numbers.size and @gaps[end] == "." {
    digits += @numbers[end]
    end += 1
  }

  clock = try digits[..6].to_int()
  var hour = clock / 10_000
  (minute, second) = (clock / 100 % 100, clock % 100)
  if hour > 23 or minute > 59 or second > 59 { return none }
  if hour <= 12 and (hours_added(@gaps[end]) else hours_added(@gaps[at])) is some(added) {
    hour = hour % 12 + added
  }

  (hour * 3600 + minute * 60 + second, digits[6..])
}

// Reads AM or PM from the start of a gap. Chinese, Japanese and Korean put theirs before the time.
fn hours_added(gap: Str) -> Int? {
  words = unicode
    .split_where(gap.lower_ascii(), c => not unicode.is_letter(c))
    .filter(word => not word.is_empty())
  match words {
    ["am" | "上午" | "午前" | "오전", ..] | ["a", "m", ..] => 0
    ["pm" | "下午" | "午後" | "오후", ..] | ["p", "m", ..] => 12
    else => none
  }
}
