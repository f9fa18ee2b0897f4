// The date and the time that a screenshot tool put in a name.
import unicode
import ./cut_name { CutName, values_of }

// The second of the day, and the digits of any fraction.
type TimeOfDay = (Int, Text)

// The date as in 20270109, the time, and all of the name's numbers, which settle a tie.
pub type Stamp = (Int, TimeOfDay, Text)

// `end` is the position of the number after it. `unknown` has the words beside it that could mean
// AM or PM, if none that does was found.
type Time { of_day: TimeOfDay, end: Int, unknown: Text }

fn Time.hour(self) -> Int { @of_day.0 / 3600 }

// It `has_second_stamp` if something else in the name could be its date or its time.
type Dated { date: Int, time: Time, has_second_stamp: Bool }

pub fn stamp_of(name: Str) -> Stamp? {
  dated = try dated_of(name)
  (dated.date, dated.time.of_day, values_of(name))
}

// Whether some of these names has a time, and any may have been misread or missed.
pub fn may_be_misread(names: [Text]) -> Bool {
  dated = names.filter_map(name => dated_of(name))
  if dated.size < names.size {
    return not dated.is_empty() or names.any(name => has_clock_shape(CutName(name)))
  }

  if dated.any(it => it.has_second_stamp) { return true }

  // An unknown word may mean AM or PM. If they all have it, that can only move 12 before the rest.
  unsure = dated.map(it => it.time).filter(time => 1 <= time.hour() <= 12 and time.unknown != "")
  first = unsure.first() else return false
  dated.any(it => it.time.unknown != first.unknown)
    or unsure.any(time => (time.hour() == 12) != (first.hour() == 12))
}

fn dated_of(name: Str) -> Dated? {
  var cut = CutName(name)

  // A tool may write the date and the time as one number.
  if cut.numbers.find_where(it => it.size >= 12 and packed_date(it[..8]) is not none) is some(at) {
    cut.numbers.insert(at + 1, Text(cut.numbers[at][8..]))
    cut.numbers[at].truncate(8)
    cut.gaps.insert(at + 1, "")
  }

  for start in 0..cut.numbers.size {
    (date, end) = date_at(cut, start) else continue

    // The time is looked for after the date first.
    places = List
      .filled_by(cut.numbers.size, at => (end + at) % cut.numbers.size)
      .filter(at => at < start or at >= end)
    for at in places {
      time = time_at(cut, at, follows_date: at == end) else continue
      has_second_stamp = places.filter(other => other < at or other >= time.end).any(other => {
        date_at(cut, other) is not none or time_at(cut, other, follows_date: false) is not none
      })

      return Dated { date, time, has_second_stamp }
    }
  }

  none
}

// Returns the date, and the position of the number after it.
fn date_at(cut: CutName, at: Int) -> (Int, Int)? {
  if cut.numbers[at].size == 8 { return (try packed_date(cut.numbers[at]), at + 1) }
  [year, month, day, ..] = cut.numbers[at..] else return none
  if year.size != 4 or month.size > 2 or day.size > 2 or not cut.joins_three(at + 1) { return none }
  (try packed_date("{year}{month.pad_start(2, '0')}{day.pad_start(2, '0')}"), at + 3)
}

fn packed_date(digits: Str) -> Int? {
  date = try digits.to_int()
  if date >= 1000_00_00 and 1 <= date / 100 % 100 <= 12 and 1 <= date % 100 <= 31 {
    date
  } else {
    none
  }
}

fn has_clock_shape(cut: CutName) -> Bool {
  any at in 0..cut.numbers.size {
    cut.has_stamp_shape(at) and cut.numbers[at..at + 3].all(it => it.size <= 2)
  }
}

fn time_at(cut: CutName, at: Int, follows_date: Bool) -> Time? {
  (digits, next) = try clock_digits(cut, at, follows_date)
  has_fraction = next < cut.numbers.size and cut.gaps[next] == "."
  end = if has_fraction { next + 1 } else { next }
  fraction = "{digits[6..]}{cut.numbers[next..end].join("")}"
  (hour, minute, second) = try clock_reading(digits[..6])

  (before, after) = (words_in(cut.gaps[at]), words_in(cut.gaps[end]))
  period = period_start(after) else period_start(before) else closing_period_start(before)
  Time {
    of_day: (hour_of_day(hour, period) * 3600 + minute * 60 + second, fraction),
    end,
    unknown: if period is none { unknown_words(before, after) } else { "" },
  }
}

// Returns six or more digits, as in 091502, and the position of the number after them. A time with
// no seconds only counts just after the date, since it looks like much else, such as 1440x900.
fn clock_digits(cut: CutName, at: Int, follows_date: Bool) -> (Text, Int)? {
  gap = cut.gaps[at + 1]
  match cut.numbers[at..] {
    // 091502, 91502 and 0915
    [packed, ..] if packed.size >= 6 => (copy packed, at + 1)
    [packed, ..] if packed.size == 5 => ("0{packed}", at + 1)
    [packed, ..] if packed.size == 4 and follows_date and gap != "x" => ("{packed}00", at + 1)

    // 9.15.02 and 9.15
    [hour, minute, second, ..]
      if hour.size <= 2 and minute.size == 2 and second.size == 2 and cut.joins_three(at + 1) =>
        ("{hour.pad_start(2, '0')}{minute}{second}", at + 3)
    [hour, minute, ..]
      if hour.size <= 2
        and minute.size == 2
        and follows_date
        and gap.char_count() == 1
        and gap != " " => ("{hour.pad_start(2, '0')}{minute}00", at + 2)
    else => none
  }
}

// The hour, the minute and the second, if a clock could show them.
fn clock_reading(digits: Str) -> (Int, Int, Int)? {
  clock = try digits.to_int()
  (hour, minute, second) = (clock / 10_000, clock / 100 % 100, clock % 100)
  if hour > 23 or minute > 59 or second > 59 { none } else { (hour, minute, second) }
}

// `period` is the hour at which the twelve hours of its AM, its PM or the like begin.
fn hour_of_day(hour: Int, period: Int?) -> Int {
  if hour <= 12 and period is some(from) { (from + (hour - from).floor_mod(12)) % 24 } else { hour }
}

// The words beside a time that could mean AM or PM in some other language.
fn unknown_words(before: List<Text>, after: List<Text>) -> Text {
  // A word in mixed case begins a title, as in "12-15-01 Amazon".
  is_title =
    after.first() is some(word) and word != unicode.lower(word) and word != unicode.upper(word)
  beside = if is_title { before } else { before + after }
  beside.filter(word => word is not ("at" | "T" | "Z" | "s")).join(" ")
}

fn words_in(gap: Str) -> List<Text> {
  unicode
    .split_where(gap, c => not unicode.is_letter(c))
    .filter(word => not word.is_empty())
    .map(word => Text(word))
}

// Each of these words means a time in the twelve hours from its own. So 晚上7 is 19:00, and 晚上12
// is midnight.
const periods: List<(Text, Int)> = [
  ("凌晨", 0), ("清晨", 0), ("早上", 0), ("早晨", 0), ("上午", 0), ("中午", 6), ("下午", 12),
  ("傍晚", 12), ("晚上", 17), ("午夜", 18), ("半夜", 18), ("深夜", 18), ("午前", 0), ("午後", 12),
  ("오전", 0), ("오후", 12),
]

// Reads AM, PM or the like from the first of these words.
fn period_start(words: [Text]) -> Int? {
  match words.first_items(2).map(word => word.lower_ascii()) {
    ["am", ..] | ["a", "m"] => 0
    ["pm", ..] | ["p", "m"] => 12
    [first, ..] => periods.first_where(((word, _)) => word == first)?.1
    [] => none
  }
}

// Chinese, Japanese and Korean put theirs just before the time, as in 9日下午1.00.30.
fn closing_period_start(words: [Text]) -> Int? {
  last = try words.last()
  periods.first_where(((word, _)) => last.ends_with(word))?.1
}
