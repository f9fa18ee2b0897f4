import json
import unicode
import ./example { add, example_kit, ids_of }
import ./samples { Sample, Style, grid_kit, with_usual, without_rules }
import ./shots { required_shots }

test "a name has the prefix, a word for each setting, and the format" {
  kit = example_kit()
  shot = ids_of(kit, ["Sign in", "Error", "Dark", "Phone", "German"])
  expect Namer(kit, Naming {}).name(shot) == "sign-in_error_dark_phone_german.png"

  order = [kit.settings[4].id, 999, kit.settings[2].id]
  naming = Naming { prefix: "Aurora UI", order, format: :webp }
  expect Namer(kit, naming).name(shot) == "aurora-ui_german_dark_sign-in_error_phone.webp"
}

test "an emoji in a label or in the kit's name leaves nothing behind in a file name" {
  var kit = Kit()
  add(edit kit, "Theme", 1, ["☀\u{fe0f} Light", "🌙 Dark", "❤\u{fe0f}"])
  namer = Namer(kit, Naming { prefix: "Aurora ❄\u{fe0f}" })
  expect required_shots(kit).map(shot => namer.name(shot))
    == ["aurora_light.png", "aurora_dark.png", "aurora_option.png"]
}

test "no name is one that Windows keeps for a device" {
  var kit = Kit()
  add(edit kit, "Input", 1, ["Aux", "Aux in", "COM1", "Con"])
  expect names_of(kit) == ["aux_.png", "aux-in.png", "com1_.png", "con_.png"]
  expect Namer(kit, Naming { prefix: "Amp" }).name(ids_of(kit, ["Aux"])) == "amp_aux.png"
}

test "labels that could run together still give different names" {
  var kit = Kit()
  add(edit kit, "First", 1, ["a", "a b", "a_b", "A-B"])
  add(edit kit, "Second", 1, ["b c", "c", "b_c"])
  expect Set.of(required_shots(kit).map(shot => Namer(kit, Naming {}).name(shot))).size == 12
}

test "names differ even on a disk that ignores case and accents' spelling" (labels: List<Text>) {
  var kit = Kit()
  add(edit kit, "Setting", 1, labels + ["é", "e\u{301}x", "ÉX!", "ß", "ss?", "が", "か\u{3099}!"])
  names = required_shots(kit).map(shot => unicode.name_key(Namer(kit, Naming {}).name(shot)))
  expect Set.of(names).size == names.size
}

// A kit of one setting, as it's read from a file in which someone has changed the words.
fn kit_with_words(words: [Text]) -> Kit? {
  options = List.filled_by(words.size, at => {
    `{"id":` + "{at + 2}" + `,"label":"Theme","word":` + json.encode(words[at]) + "}"
  })

  setting = `{"id":1,"name":"Theme","seconds":1,"options":[` + options.join(",") + "]}"
  json.try_decode<Kit>(`{"next_id":9999,"settings":[` + setting + "]}")
}

fn names_of(kit: Kit, naming: Naming = Naming {}) -> List<Text> {
  namer = Namer(kit, naming)
  required_shots(kit).map(shot => namer.name(shot))
}

test "a saved word is respelled if it's unfit or like an earlier one, and otherwise kept" {
  kit = kit_with_words(["Dark", "dark", "../a b", "theme", "", "é", "e\u{301}", "É"])
    else panic("the kit can be read")
  expect names_of(kit) == [
    "theme-2.png", "dark.png", "theme-3.png", "theme.png", "theme-4.png", "é.png", "theme-5.png",
    "theme-6.png",
  ]
}

test "a saved word with an emoji's unseen mark is kept, since her files are named with it" {
  kit = kit_with_words(["\u{fe0f}-light"]) else panic("the kit can be read")
  expect names_of(kit) == ["\u{fe0f}-light.png"]
}

test "whatever words a file has, each name is one file on any disk" (words: List<Text>) {
  variants = words.flat_map(word => [copy word, unicode.upper(word), unicode.nfd(word)].list())
  saved = Set.of(variants.map(word => word.replace("_", ""))).keys()
  names = names_of(kit_with_words(saved) else panic("the kit can be read"))
  expect Set.of(names.map(name => unicode.name_key(name))).size == saved.size
  for name in names {
    expect name.bytes.count(byte => byte < 0x21 or `/\:*?"<>|.`.has(byte)) == 1
    expect not name.starts_with(".")
  }
}

// Taking off the accent lets the letters on either side of it join into the other label's.
test "typed labels whose words differ only in how they're stored get different names" {
  var kit = Kit()
  add(edit kit, "Setting", 1, ["하", "\u{1112}\u{301}\u{1161}"])
  expect kit.settings[0].options.map(option => unicode.nfc(option.word)) == ["하", "하-2"]
}

fn two_settings(first: List<Text>, second: List<Text>) -> Kit {
  var kit = Kit()
  add(edit kit, "First", 1, first)
  add(edit kit, "Second", 1, second)
  kit
}

test "a usual option's word is left out, along with its underscore" {
  kit = two_settings(["Home", "Cart"], ["English", "Arabic"])
  expect names_of(kit, with_usual(kit, ["English"]))
    == ["shop_home.png", "shop_home_arabic.png", "shop_cart.png", "shop_cart_arabic.png"]
  expect names_of(kit, with_usual(kit, ["Home", "English"]))
    == ["shop.png", "shop_arabic.png", "shop_cart.png", "shop_cart_arabic.png"]
}

test "a shot keeps its full name if nothing would be left" {
  kit = two_settings(["Home", "Cart"], ["English", "Arabic"])
  expect names_of(kit, with_usual(kit, ["Home", "English"], prefix: each("", "🙂")))
    == ["home_english.png", "arabic.png", "cart.png", "cart_arabic.png"]
}

test "just the shots that would share a name keep their full ones, even if a rule hides one" {
  var kit = grid_kit()
  var naming = with_usual(kit, ["Off"])
  expect names_of(kit, naming)
    == ["shop.png", "shop_off_on.png", "shop_on_off.png", "shop_on_on.png"]
  kit.put_rule(required_shots(kit)[1])
  expect names_of(kit, naming) == ["shop.png", "shop_on_off.png", "shop_on_on.png"]
  naming.set_usual(kit.settings[1], none)
  expect names_of(without_rules(kit), naming)
    == ["shop_off.png", "shop_on.png", "shop_on_off.png", "shop_on_on.png"]
}

test "short names that a disk would take for one are shared too" {
  kit = two_settings(["Plain", "하"], ["Plain", "\u{1112}\u{301}\u{1161}"])
  expect kit.settings[0].options[1].word != kit.settings[1].options[1].word
  expect names_of(kit, with_usual(kit, ["Plain"])).map(name => unicode.nfc(name))
    == ["shop.png", "shop_plain_하.png", "shop_하_plain.png", "shop_하_하.png"]
}

test "no short name is one that Windows keeps for a device" {
  kit = two_settings(["Home", "Aux"], ["Light"])
  expect names_of(kit, with_usual(kit, ["Light"], prefix: "")) == ["home.png", "aux_.png"]
  namer = Namer(kit, with_usual(kit, ["Home", "Light"], prefix: "Con"))
  expect required_shots(kit).map(shot => namer.name(shot)) == ["con_.png", "con_aux.png"]
  expect namer.shot_named("con_.png") == required_shots(kit)[0]
}

test "the longest name doesn't count a usual option" {
  kit = two_settings(["Home", "Checkout"], ["Portuguese", "Thai"])
  expect Namer(kit, with_usual(kit, ["Portuguese"])).longest_name() == "shop_checkout_thai.png"
}

// Every setting's options are numbered from 0, so short names are often shared.
test "each name is a plain model's, and leads back to its shot" (sample: Sample, style: Style) {
  (kit, naming) = (without_rules(sample.kit()), style.naming(sample.kit()))
  (shots, namer) = (required_shots(kit), Namer(sample.kit(), naming))
  settings = kit.settings.sorted_by(setting => not naming.order.has(setting.id))
  options = settings.flat_map(setting => setting.options)
  start: List<Text> = if style.has_prefix { ["shop"] } else { [] }
  stems = shots.map(shot => {
    had = options.filter(option => shot.has(option.id))
    short = had.filter(option => not naming.usual.has(option.id))
    ((start + short.map(it => it.label)).join("_"), (start + had.map(it => it.label)).join("_"))
  })

  for at, (short, full) in stems {
    is_free = not short.is_empty() and stems.count(other => other.0 == short) == 1
    name = namer.name(shots[at])
    expect name == "{if is_free { short } else { full }}.png"
    expect namer.shot_named(name) == shots[at]
    expect short == full or namer.shot_named("{if is_free { full } else { short }}.png") is none
  }
}
