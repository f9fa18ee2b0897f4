// Runs the script for Mac and Linux on real files, with sh and with bash.
import exec
import io
import /site/src/renames { Rename }
import /site/src/script { Script }

// `before` and `after` have each file's name and what's in it. `setup` is run in the folder first,
// for anything that isn't a plain file.
data Case {
  title: Text,
  before: List<(Text, Text)>,
  setup: Text = "",
  renames: List<(Text, Text)>,
  after: List<(Text, Text)>,
  printed: List<Text>,
}

const shop: List<Text> = [
  "shop_home_english.png", "shop_cart_english.png", "shop_cart_arabic.png", "shop_home_arabic.png",
]

const odd_names: List<Text> = [
  "-n.png",
  "--.png",
  "~.png",
  "*.png",
  "[a].png",
  "?.png",
  "$HOME.png",
  "`touch x`.png",
  "a\\n.png",
  "a\nb.png",
  "\"; touch x; \".png",
  "%s%d.png",
  " a  b .png",
  "#!.png",
  "\{a,b}.png",
  "=a.png",
  "1.02.11\u{202f}PM.png",
  "e\u{301}’.png",
  "\u{1}\u{7f}\r\t.png",
]

// Each file holds its first name, which shows where it has gone.
fn all_renamed(title: Str, old_names: List<Text>, new_names: List<Text>) -> Case {
  renames = List.filled_by(old_names.size, at => (old_names[at], new_names[at]))
  Case {
    title,
    before: old_names.map(name => (name, name)),
    renames,
    after: renames.map(((from, to)) => (to, from)),
    printed: ["Renamed {renames.size} of {renames.size} files."],
  }
}

fn cases() -> List<Case> {
  times = ["9.58.01 AM", "11.59.30 AM", "12.00.05 PM", "1.02.11 PM"]
  first = all_renamed("case 1", times.map(time => "Screenshot 2027-01-09 at {time}.png"), shop)
  [
    copy first,
    Case {
      title: "case 1, run again",
      before: first.after,
      renames: first.renames,
      after: first.after,
      printed: first.renames.map(((from, _)) => "Skipped {from}: it is not here.")
        + ["Renamed 0 of 4 files."],
    },
    Case {
      title: "case 7",
      before: [("-n.png", "A"), ("it's $(touch x).png", "B"), ("c.png", "D"), (shop[3], "other")],
      renames: [
        ("-n.png", shop[0]),
        ("it's $(touch x).png", shop[1]),
        ("d.png", shop[2]),
        ("c.png", shop[3]),
      ],
      after: [(shop[0], "A"), (shop[1], "B"), ("c.png", "D"), (shop[3], "other")],
      printed: [
        "Skipped d.png: it is not here.",
        "Skipped c.png: the name shop_home_arabic.png is taken.",
        "Renamed 2 of 4 files.",
      ],
    },
    all_renamed("case 8", shop, shop.map(name => name.replace("shop", "store"))),
    all_renamed("odd names", odd_names, List.filled_by(odd_names.size, at => "-한{at}.png")),
    Case {
      title: "folders, links and a NUL",
      before: [("1.png", "1"), ("2.png", "2"), ("3.png", "3"), ("4.png", "4"), ("6.png", "6")],
      setup: "mkdir a.png 5.png; ln -s gone b.png; ln 3.png c.png; ln -s 4.png d.png",
      renames: [
        ("1.png", "a.png"), ("2.png", "b.png"), ("3.png", "c.png"), ("4.png", "d.png"),
        ("5.png", "e.png"), ("6\0.png", "f.png"),
      ],
      after: [
        ("1.png", "1"),
        ("2.png", "2"),
        ("3.png", "3"),
        ("4.png", "4"),
        ("5.png", not_a_file),
        ("6.png", "6"),
        ("a.png", not_a_file),
        ("b.png", not_a_file),
        ("c.png", "3"),
        ("d.png", "4"),
      ],
      printed: [
        "Skipped 1.png: the name a.png is taken.",
        "Skipped 2.png: the name b.png is taken.",
        "Skipped 3.png: the name c.png is taken.",
        "Skipped 4.png: the name d.png is taken.",
        "Skipped 5.png: it is not here.",
        "Skipped 6\u{fffd}.png: it is not here.",
        "Renamed 0 of 6 files.",
      ],
    },
  ]
}

const not_a_file: Text = "(not a file)"

fn passes(case: Case, shell: Command) -> Bool {
  renames = case.renames.map(((from, to)) => Rename { from, to })
  script = Script.of(renames) else panic("no case changes a format")
  io.with_temp_folder(folder => {
    for (name, contents) in case.before { io.save("{folder}/{name}", contents, durable: false) }
    start = exec.Start { folder }
    io.save("{folder}/script", case.setup)
    _ = exec.output(shell, start, timeout: 60s)
    io.save("{folder}/script", script.text(:unix))
    printed = exec.output(shell, start, timeout: 60s).lines().map(line => Text(line))
    after = io.list_names(folder).filter(name => name != "script").map(name => {
      (name, io.read_text("{folder}/{name}") catch _ { not_a_file })
    })

    is_right = printed == case.printed and after.sorted() == case.after.sorted()
    if not is_right {
      Console.print("{case.title}:\n{printed.join("\n")}")
      for (name, contents) in after { Console.print("{name} has {contents}") }
    }

    is_right
  })
}

fn main() -> u8 {
  failed = cases().count(case => not passes(case, "sh script") or not passes(case, "bash script"))
  if failed == 0 { 0 } else { 1 }
}
