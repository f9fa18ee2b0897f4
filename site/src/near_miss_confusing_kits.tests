// What the script does with her files, in kits whose labels are easily confused.
import ./example { add }
import ./kit { Kit }
import ./listed { sorted_out }
import ./matching { LeftOut, Matching }
import ./names { Namer, Naming }
import ./renames { Rename }
import ./samples { Pick, Style }
import ./shots { required_shots }

// These share words with each other, with the kit's names and with marks.
const labels: List<Text> = [
  "Off", "On", "iPad", "iPad Pro", "Pro", "iPad 2", "Dark", "Dark mode", "Shop", "Copy", "Final",
  "2x", "1", "2", "17", "PNG",
]

const marks: List<Text> = ["@2x", "@1.5x", " (1)", "(2)@3x", " copy", " copy 2", " v2", ".png"]

type Row = (Pick, Pick, Pick)

data Confusing { first: Row, others: List<Row>, style: Style, has_dark_name: Bool }

fn Confusing.kit(self) -> Kit {
  var kit = Kit()
  for (a, b, c) in [@first] + @others.first_items(2).list() {
    add(edit kit, "Setting", 1, [a, b, c].map(at => labels[at]))
  }

  kit
}

fn Confusing.naming(self) -> Naming {
  naming = @style.naming(@kit())
  if @has_dark_name { Naming { ..naming, prefix: "Dark UI" } } else { naming }
}

// She has captured every shot, in the kit's order.
fn script(kit: Kit, naming: Naming, files: List<Text>) -> List<Rename> {
  Matching(sorted_out(kit, naming, files), required_shots(kit), Set(), LeftOut {})
    .renames(kit, Namer(kit, naming))
}

// `files` has one for each shot. They're listed backward, so that their order can't help.
fn all_get_their_names(kit: Kit, naming: Naming, files: List<Text>) -> Bool {
  names = required_shots(kit).map(shot => Namer(kit, naming).name(shot))
  expected = List.filled_by(files.size, at => Rename { from: files[at], to: names[at] })
  expect script(kit, naming, files.reversed()).sorted_by(it => it.to)
    == expected.filter(it => it.from != it.to).sorted_by(it => it.to)
  true
}

test "a file that spells a shot's name, short or in full, just loses its marks" (
  drawn: Confusing,
  mark: Pick,
  is_full: Bool,
  is_copy: Bool,
) {
  (kit, naming) = (drawn.kit(), drawn.naming())
  namer = Namer(kit, if is_full { Naming { ..naming, usual: [] } } else { naming })
  expect all_get_their_names(kit, naming, required_shots(kit).map(shot => {
    stem = namer.name(shot).cut_last('.').0
    "{if is_copy { "Copy of " } else { "" }}{stem}{marks[mark % marks.size]}.png"
  }))
}

test "a file that spells a shot under the kit's earlier name gets that shot's" (drawn: Confusing) {
  (kit, naming) = (drawn.kit(), drawn.naming())
  if naming.prefix.is_empty() { return }
  earlier = Namer(kit, Naming { ..naming, prefix: each("Store", "Pro Kit", "Pro"), usual: [] })

  // No name can settle whether store_2.png has an option or a counter.
  if kit.settings.size == 1 { return }
  expect all_get_their_names(kit, naming, required_shots(kit).map(shot => earlier.name(shot)))
}

test "a file that has only the kit's words is no picture, and gains no word but a usual one" (
  drawn: Confusing,
  first: Pick,
  others: List<Pick>,
  mark: Pick,
) {
  (kit, naming) = (drawn.kit(), drawn.naming())
  if naming.prefix.is_empty() { return }
  namer = Namer(kit, naming)
  known = kit.settings.flat_map(setting => setting.options.map(option => option.word))
  words = ([first] + others.first_items(3).list()).map(pick => known[pick % known.size])
  added = marks[mark % marks.size]
  name = "{(namer.start + words).join("_")}{added}.png"

  // If a scale is one of her settings, shop_home@2x.png says which.
  mentioned = words + known.filter(word => word is "2x" | "copy" | "png" and added.contains(word))
  for file in sorted_out(kit, naming, [name]) {
    shot = file.shot() else panic("{name} is taken for a picture")
    chosen = List.filled_by(shot.size, at => kit.settings[at].option(shot[at]))
    for option in chosen.filter(it => not naming.usual.has(it.id)) {
      count = chosen.count(it => it.word == option.word and not naming.usual.has(it.id))
      expect count <= mentioned.count(word => word == option.word)
    }
  }
}

// A date, a time or a counter could be taken for any of these.
const timely: List<Text> = [
  "1", "2", "01", "02", "10", "11", "12", "15", "2027", "1.01", "iPad 10", "iPad 12", "AM", "PM",
  "AT", "M",
]

type Count = Int where 2 <= it <= 16

// Some tools begin with the name of her kit or her device.
fn tools_names(count: Count, minute: Pick, second: Pick) -> List<Text> {
  time = ["{count}", minute.zero_pad(2), second.zero_pad(2)]
  [
    "IMG_{count}",
    "img_{count}",
    "{count} Screenshot",
    "Screenshot ({count})",
    "Screenshot - iPhone - {count}",
    "Shop Screenshot {count}",
    "iPad ({count}) Screenshot",
    "Screenshot 2027-01-09 at {time.join(".")} AM",
    "Captura 2027-01-09 a las {time.join(".")} p.m.",
    "Simulator Screenshot - iPad - 2027-01-09 at {time.join(".")}",
    "screencapture-localhost-2027-01-09-{time.join("_")}",
    "Screenshot 2027-01-09 {time.join("_")}",
    "Screenshot_20270109-{time.join("")} PM",
    "Shop 2027-01-09 {time.join(".")}",
    "Shop 09-01-2027 {time.join("-")}",
    "Shop iPad {time.join(".")}",
    "Shop {time[..2].join(".")}",
    "Screenshot iPad {time.join("-")}",
    "Screenshot_iPad_{time.join("_")}",
  ].map(stem => "{stem}.png")
}

test "a tool's date, time or counter never chooses an option" (
  first: Row,
  others: List<Row>,
  style: Style,
  has_devices: Bool,
  count: Count,
  minute: Pick,
  second: Pick,
) {
  var kit = Kit()
  if has_devices { add(edit kit, "Device", 1, ["iPad", "iPhone"]) }
  for (a, b, c) in [first] + others.first_items(2).list() {
    add(edit kit, "Setting", 1, [a, b, c].map(at => timely[at]))
  }

  files = tools_names(count, minute, second)
  pictures = sorted_out(kit, style.naming(kit), files).filter(file => file.kind == :picture)
  expect files.filter(name => not pictures.any(file => file.name == name)) == []
}
