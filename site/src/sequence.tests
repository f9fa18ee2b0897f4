import unicode

// The names are given in their right order, and tried in some others.
fn go_by(basis: Basis, names: List<Text>) -> Bool {
  [names.reversed(), names.sorted(), names[1..] + names[..1]].all(
    listed => sequence(listed) == Sequence { basis, names }
  )
}

test "noon comes after the morning, and midnight before it" {
  space = each(" ", "\u{202f}", "")
  (am, pm) = each(("AM", "PM"), ("am", "pm"), ("a.m.", "p.m."), ("a.\u{a0}m.", "p.\u{a0}m."))
  times = [("12.30.00", am), ("9.58.01", am), ("11.59.30", am), ("12.00.05", pm), ("1.02.11", pm)]
  expect go_by(
    :time,
    times.map(((time, half)) => "Screenshot 2027-01-09 at {time}{space}{half}.png"),
  )
}

test "the names of different tools go by their times" {
  expect go_by(:time, [
    "Screenshot from 2027-01-09 10-15-01.png",
    "Screenshot 2027-01-09 101502.png",
    "Screenshot_20270109-101503.png",
    "PXL_20270109_101504123.png",
    "20270109101505.png",
    "Screenshot_2027-01-09-10-15-06-123_com.shop.png",
    "iPhone 15 1170x2532 2027.1.9 10h15m07s.png",
    "2027-01-09 iPhone 15 10.15.08.25.png",
    "2027-01-09T10:15:08.5Z.png",
    "10.15.09 2027-01-09.png",
    "2027-01-09_10-16.png",
    "Screenshot 2027-01-09 at 12-15-01 Amazon.png",
    "截屏2027-01-09 下午1.02.11.png",
    unicode.nfd("스크린샷 2027-01-09 오후 1.02.12.png"),
    "Simulator Screenshot - iPad - 2027-01-10 at 08.00.00.png",
  ])
}

test "a twin follows its plain name" {
  name =
    each("a 2027-01-09 at 1.02.11 PM#.png", "2027-01-09 101502#@3x.png", "2027-01-09 10.15#.png")
  expect go_by(:time, ["", " (2)", " (10)"].map(twin => name.replace("#", twin)))
}

test "names that differ in one number go by it" {
  expect go_by(:number, [8, 9, 10, 11].map(n => "Screenshot ({n}).png"))
  expect go_by(:number, ["IMG_9.JPG", "IMG_010.jpeg", "IMG_99999999999999999999999.jpg"])
  expect go_by(:number, [9, 10, 11].map(n => "iPhone 15 2027-01-09 take {n}@2x.png"))
  expect go_by(:number, ["shop.png", "shop (1).png", "shop (2).png", "shop (10).png"])
}

test "any other names keep the listing's order" {
  names: List<Text> =
    each(["IMG_2.png", "IMG_1.png", "logo.png"], ["b 2.png", "a 1.png"], ["2-1.png", "1-2.png"])
  expect sequence(names) == Sequence { basis: :listing, names }
}

test "names whose times can't all be read keep the listing's order, which is in doubt" {
  names: List<Text> = each(
    ["2027-01-09 10.15.02.png", "2027-01-09 10.15.01.png", "2027-01-08.png"],
    ["10-01-2027 10.11.12.png", "09-01-2027 10.11.13.png"],
    ["2027-13-10 10.15.02.png", "2027-13-09 10.15.01.png"],
    ["2027-01-10 25.15.02.png", "2027-01-09 25.15.01.png"],
  )
  expect sequence(names) == Sequence { basis: :listing, names, is_in_doubt: true }
}

test "a word that can't change the order raises no doubt" {
  times: List<Text> = each(
    ["um 09.15.02", "um 11.59.00", "um 14.00.00"],
    ["à 12.15.02", "à 13.00.00"],
    ["at 11.59.00", "at 12.00.05", "at 13.00.00"],
    ["lúc 1.00.00 CH", "lúc 2.00.00 CH"],
    ["at 10-15-01 Sign in", "at 10-15-02 Cart"],
  )
  expect go_by(:time, times.map(time => "Screenshot 2027-01-09 {time}.png"))
}

type Tool = mac | simulator | windows | gnome | android
type Pause = Int where 1 <= it <= 4_000_000

// Her session begins just before the year ends.
fn name_at(second: Int, tool: Tool) -> Text {
  stamp = "{Moment.checked_from_ms((1_798_761_500 + second) * 1000) else panic("it is in range")}"
  (date, time) = (stamp[..10], stamp[11..19])
  hour = time[..2].to_int() else panic("a time begins with its hour")
  half = if hour < 12 { "AM" } else { "PM" }
  match tool {
    :mac =>
      "Screenshot {date} at {(hour + 11) % 12 + 1}{time[2..].replace(":", ".")}\u{202f}{half}.png"
    :simulator => "Simulator Screenshot - iPhone 15 - {date} at {time.replace(":", ".")}.png"
    :windows => "Screenshot {date} {time.replace(":", "")}.png"
    :gnome => "Screenshot from {date} {time.replace(":", "-")}.png"
    :android => "Screenshot_{date.replace("-", "")}-{time.replace(":", "")}.png"
  }
}

test "pictures come out as she took them, whenever and with whichever tools" (
  session: List<(Pause, Tool)>,
) {
  var second = 0, names: List<Text> = [name_at(0, :mac)]
  for (pause, tool) in session {
    second += pause
    names.push(name_at(second, tool))
  }

  expect go_by(:time, names)
}

// A way to write the time of day. Each word holds from its hour until the next one's.
data Clock12 { words: List<(Int, Text)>, is_before: Bool = false, is_known: Bool = false }

fn leading(words: List<(Int, Text)>) -> Clock12 {
  Clock12 { words, is_before: true, is_known: true }
}

const clocks: List<Clock12> = [
  leading([(0, "凌晨"), (5, "清晨"), (8, "上午"), (12, "中午"), (13, "下午"), (19, "晚上")]),
  leading([
    (0, "午夜"), (1, "凌晨"), (5, "早上"), (11, "中午"), (14, "下午"), (17, "傍晚"), (19, "晚上"),
  ]),
  leading([(0, "午前"), (12, "午後")]),
  leading([(0, "오전 "), (12, "오후 ")]),
  Clock12 { words: [(0, " AM"), (12, " PM")], is_known: true },
  Clock12 { words: [(0, " SA"), (12, " CH")] },
  Clock12 { words: [(0, " π.μ."), (12, " μ.μ.")] },
  Clock12 { words: [(0, " ص"), (12, " م")] },
  Clock12 { words: [(0, " da manhã"), (12, " da tarde")] },
  Clock12 { words: [(0, "ÖÖ "), (12, "ÖS ")], is_before: true },
  Clock12 { words: [(0, "새벽 "), (6, "오전 "), (12, "오후 "), (21, "밤 ")], is_before: true },
]

// What comes before the time. A size or a page's own date could be taken for the picture's.
type Lead = dashes | chinese | korean | with_size | after_address

type SecondOfDay = Int where 0 <= it < 86_400

fn local_name(second: Int, clock: Clock12, lead: Lead) -> Text {
  hour = second / 3600
  time = "{(hour + 11) % 12 + 1}.{(second / 60 % 60).zero_pad(2)}.{(second % 60).zero_pad(2)}"
  word = clock.words.last_where(((from, _)) => from <= hour)?.1 else panic("one begins at 0")
  date = match lead {
    :dashes => "2027-01-09 "
    :chinese => "2027年1月9日"
    :korean => "2027년 1월 9일 "
    :with_size => "2027-01-09 {["1440x900", "1024x768"][second % 2]} "
    :after_address => "blog-{["2026-11-05", "2026-03-02"][second % 2]}-2027-01-09 "
  }

  "Shot {date}{if clock.is_before { word + time } else { time + word }}.png"
}

test "in any language, pictures come out as she took them, or the order is in doubt" (
  hours: List<(u8, SecondOfDay)>,
  lead: Lead,
) {
  clock = each(clocks)
  seconds = Set.of(hours.map(((hour, second)) => (Int(hour) * 3600 + second) % 86_400)).keys()
  names = seconds.sorted().map(second => local_name(second, clock, lead))
  found = sequence(names.reversed())
  expect found.is_in_doubt or found.names == names
  if clock.is_known and lead != :after_address { expect not found.is_in_doubt }
}

test "any names can be put in order" (names: List<Text>, numbers: List<u32>, gap: Text) {
  _ = sequence(names)
  _ = sequence(["2027-01-09{gap}{numbers.map(n => "{n}").join(gap)}.png"])
}
