// The order in which pictures were taken, going by the names that a screenshot tool gave them.
import unicode

pub type Basis = time | number | listing

// The order `is_in_doubt` if some name has a time, and any may have been misread or missed.
pub data Sequence { basis: Basis, names: List<Text>, is_in_doubt: Bool = false }

pub fn sequence(names: [Text]) -> Sequence {
  claim is_permutation(result.names, names)
  claim (result.basis == :time) == every name in names { stamp_of(name) is not none }
  claim if result.basis == :listing { result.names == names }
  claim if result.basis == :time {
    every at in 1..result.names.size {
      stamp_of(result.names[at - 1]) is some(a) and stamp_of(result.names[at]) is some(b) and a <= b
    }
  }

  claim if result.basis == :number {
    every at in 1..result.names.size {
      values_of(result.names[at - 1]) <= values_of(result.names[at])
    }
  }

  is_in_doubt = names.size > 1 and may_be_misread(names)
  if names.all(name => stamp_of(name) is not none) {
    by_time = names.sorted_by(name => stamp_of(name) else panic("every name has one"))
    return Sequence { basis: :time, names: by_time, is_in_doubt }
  }

  if not differ_in_one_number(names) { return Sequence { basis: :listing, names, is_in_doubt } }
  Sequence { basis: :number, names: names.sorted_by(name => values_of(name)), is_in_doubt }
}

fn may_be_misread(names: [Text]) -> Bool {
  dated = names.filter_map(name => dated_of(name))
  if dated.size < names.size {
    return not dated.is_empty() or names.any(name => Parts(name).has_clock_shape())
  }

  if dated.any(it => it.has_rival) { return true }

  // An unknown word may mean AM or PM. If they all have it, that can only move 12 before the rest.
  unsure = dated.map(it => it.time).filter(time => 1 <= time.hour() <= 12 and time.unknown != "")
  first = unsure.first() else return false
  dated.any(it => it.time.unknown != first.unknown)
    or unsure.any(time => (time.hour() == 12) != (first.hour() == 12))
}

// This sorts as the name's numbers do, from the first on.
fn values_of(name: Str) -> Text { Parts(name).values().join("") }

// A name without its ending, cut at its runs of digits. There's a gap before each number, and one
// after the last. `twin` is the "(2)" that a tool adds when a name is taken, or "".
type Parts { gaps: List<Text> = [""], numbers: List<Text> = [], twin: Text = "" }

fn Parts.new(name: Str) -> Parts {
  stem = unicode.nfc(name.cut_last('.').0)
  if stem.cut_last('(') is (before, some(inside))
      and inside.cut(')') is (digits, some(after))
      and not digits.is_empty()
      and digits.bytes.all(byte => byte.is_digit()) {
    return Parts { ..Parts.of_stem("{before.trim()}{after}"), twin: digits }
  }

  Parts.of_stem(stem)
}

fn Parts.of_stem(stem: Str) -> Parts {
  var parts = Parts {}, is_in_number = false
  for c in stem.chars {
    if c is '0'..='9' and not is_in_number {
      parts.numbers.push("")
      parts.gaps.push("")
    }

    is_in_number = c is '0'..='9'
    edit texts = if is_in_number { parts.numbers } else { parts.gaps }
    texts[texts.size - 1].push_char(c)
  }

  parts
}

// A text that sorts as the number does, however long that is. No digits at all come before 0.
fn value_of(digits: Str) -> Text {
  if digits.is_empty() { return "" }
  start = digits.bytes.find_where(byte => byte != '0') else digits.size
  "{(digits.size - start).zero_pad(10)}{digits[start..]}"
}

fn Parts.values(self) -> List<Text> { @numbers.map(value_of) + [value_of(@twin)] }

fn differ_in_one_number(names: [Text]) -> Bool {
  first = Parts(names.first() else return false)
  first_values = first.values()
  var differing = Set<Int>()
  for name in names {
    parts = Parts(name)
    if parts.gaps != first.gaps { return false }
    for at, value in parts.values() {
      if value != first_values[at] { differing.add(at) }
    }
  }

  differing.size == 1
}

// The second of the day, and the digits of any fraction.
type TimeOfDay = (Int, Text)

// The date as in 20270109, the time, and all of the name's numbers, which settle a tie.
type Stamp = (Int, TimeOfDay, Text)

// `end` is the position of the number after it. `unknown` has the words beside it that could mean
// AM or PM, if none that does was found.
type Time { of_day: TimeOfDay, end: Int, unknown: Text }

fn Time.hour(self) -> Int { @of_day.0 / 3600 }

// It `has_rival` if something else in the name could be its date or its time.
type Dated { date: Int, time: Time, has_rival: Bool }

fn stamp_of(name: Str) -> Stamp? {
  dated = try dated_of(name)
  (dated.date, dated.time.of_day, values_of(name))
}

fn dated_of(name: Str) -> Dated? {
  var parts = Parts(name)

  // A tool may write the date and the time as one number.
  if parts.numbers.find_where(it => it.size >= 12 and packed_date(it[..8]) is not none)
      is some(at) {
    parts.numbers.insert(at + 1, Text(parts.numbers[at][8..]))
    parts.numbers[at].truncate(8)
    parts.gaps.insert(at + 1, "")
  }

  for start in 0..parts.numbers.size {
    (date, end) = parts.date_at(start) else continue

    // The time is looked for after the date first.
    places = List
      .filled_by(parts.numbers.size, at => (end + at) % parts.numbers.size)
      .filter(at => at < start or at >= end)
    for at in places {
      time = parts.time_at(at, follows_date: at == end) else continue
      has_rival = places.filter(other => other < at or other >= time.end).any(other => {
        parts.date_at(other) is not none or parts.time_at(other, follows_date: false) is not none
      })

      return Dated { date, time, has_rival }
    }
  }

  none
}

// Returns the date, and the position of the number after it.
fn Parts.date_at(self, at: Int) -> (Int, Int)? {
  if @numbers[at].size == 8 { return (try packed_date(@numbers[at]), at + 1) }
  [year, month, day, ..] = @numbers[at..] else return none
  if year.size != 4 or month.size > 2 or day.size > 2 or not @are_alike(at + 1) { return none }
  (try packed_date("{year}{month.pad_start(2, '0')}{day.pad_start(2, '0')}"), at + 3)
}

fn packed_date(digits: Str) -> Int? {
  date = try digits.to_int()
  if date >= 1000_00_00 and 1 <= date / 100 % 100 <= 12 and 1 <= date % 100 <= 31 {
    date
  } else {
    none
  }
}

// Whether this gap and the next join one date or time, as in 10.15.01, 10h15m01 or 2027年1月9.
fn Parts.are_alike(self, at: Int) -> Bool {
  gaps = @gaps[at..at + 2]
  gaps.all(gap => gap.char_count() <= 2)
    and (gaps[0] == gaps[1] or gaps.all(gap => gap.chars.any(c => unicode.is_letter(c))))
}

// Whether three numbers from here on look like a time, or like a date in any order.
fn Parts.has_stamp_shape(self, at: Int) -> Bool {
  [a, b, c, ..] = @numbers[at..] else return false
  (a.size, b.size, c.size) is (1 | 2, 2, 2) | (4, 1 | 2, 1 | 2) | (1 | 2, 1 | 2, 4)
    and @are_alike(at + 1)
    and @gaps[at + 1] != " "
}

// Cuts a name at the gaps that are inside a number such as 10.15 or 10:15, and if `cuts_stamps`,
// inside any date or time too.
pub fn cut_inside_numbers(stem: Str, cuts_stamps: Bool) -> List<Text> {
  parts = Parts.of_stem(stem)
  var pieces: List<Text> = [parts.gaps[0]]
  for at, number in parts.numbers {
    gap = parts.gaps[at + 1]
    is_inside = (gap is "." | ":" and at + 1 < parts.numbers.size)
      or (cuts_stamps and (parts.has_stamp_shape(at) or (at > 0 and parts.has_stamp_shape(at - 1))))
    pieces[pieces.size - 1] += number
    if is_inside { pieces.push("") } else { pieces[pieces.size - 1] += gap }
  }

  pieces
}

fn Parts.has_clock_shape(self) -> Bool {
  any at in 0..@numbers.size {
    @has_stamp_shape(at) and @numbers[at..at + 3].all(it => it.size <= 2)
  }
}

// A time with no seconds only counts just after the date, since it looks like much else, such as
// the size 1440x900.
fn Parts.time_at(self, at: Int, follows_date: Bool) -> Time? {
  var (digits, end) = match @numbers[at..] {
    [packed, ..] if packed.size >= 6 => (copy packed, at + 1)
    [packed, ..] if packed.size == 5 => ("0{packed}", at + 1)
    [packed, ..] if packed.size == 4 and follows_date and @gaps[at + 1] != "x" =>
      ("{packed}00", at + 1)
    [hour, minute, second, ..]
      if hour.size <= 2 and minute.size == 2 and second.size == 2 and @are_alike(at + 1) =>
        ("{hour.pad_start(2, '0')}{minute}{second}", at + 3)
    [hour, minute, ..]
      if hour.size <= 2
        and minute.size == 2
        and follows_date
        and @gaps[at + 1].char_count() == 1
        and @gaps[at + 1] != " " => ("{hour.pad_start(2, '0')}{minute}00", at + 2)
    else => return none
  }

  if end < @numbers.size and @gaps[end] == "." {
    digits += @numbers[end]
    end += 1
  }

  clock = try digits[..6].to_int()
  var hour = clock / 10_000
  (minute, second) = (clock / 100 % 100, clock % 100)
  if hour > 23 or minute > 59 or second > 59 { return none }

  (before, after) = (words_in(@gaps[at]), words_in(@gaps[end]))
  start = period_start(after) else period_start(before) else closing_period_start(before)
  if hour <= 12 and start is some(from) { hour = (from + (hour - from).floor_mod(12)) % 24 }

  // A word in mixed case begins a title, as in "12-15-01 Amazon".
  is_title =
    after.first() is some(word) and word != unicode.lower(word) and word != unicode.upper(word)
  beside = if is_title { before } else { before + after }
  unknown = beside.filter(word => start is none and word is not ("at" | "T" | "Z" | "s"))
  Time {
    of_day: (hour * 3600 + minute * 60 + second, digits[6..]),
    end,
    unknown: unknown.join(" "),
  }
}

fn words_in(gap: Str) -> List<Text> {
  unicode
    .split_where(gap, c => not unicode.is_letter(c))
    .filter(word => not word.is_empty())
    .map(word => Text(word))
}

// Each of these words means a time in the twelve hours from its own. So 晚上7 is 19:00, and 晚上12
// is midnight.
const periods: List<(Text, Int)> = [
  ("凌晨", 0), ("清晨", 0), ("早上", 0), ("早晨", 0), ("上午", 0), ("中午", 6), ("下午", 12),
  ("傍晚", 12), ("晚上", 17), ("午夜", 18), ("半夜", 18), ("深夜", 18), ("午前", 0), ("午後", 12),
  ("오전", 0), ("오후", 12),
]

// Reads AM, PM or the like from the first of these words.
fn period_start(words: [Text]) -> Int? {
  match words.first_items(2).map(word => word.lower_ascii()) {
    ["am", ..] | ["a", "m"] => 0
    ["pm", ..] | ["p", "m"] => 12
    [first, ..] => periods.first_where(((word, _)) => word == first)?.1
    [] => none
  }
}

// Chinese, Japanese and Korean put theirs just before the time, as in 9日下午1.00.30.
fn closing_period_start(words: [Text]) -> Int? {
  last = try words.last()
  periods.first_where(((word, _)) => last.ends_with(word))?.1
}
