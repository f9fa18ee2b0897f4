import unicode
import ./example { add, example_kit, ids_of }
import ./shots { required_shots }

test "a name has the prefix, a word for each setting, and the format" {
  kit = example_kit()
  shot = ids_of(kit, ["Sign in", "Error", "Dark", "Phone", "German"])
  expect Namer(kit, Naming {}).name(shot) == "sign-in_error_dark_phone_german.png"

  order = [kit.settings[4].id, 999, kit.settings[2].id]
  naming = Naming { prefix: "Aurora UI", order, format: :webp }
  expect Namer(kit, naming).name(shot) == "aurora-ui_german_dark_sign-in_error_phone.webp"
}

test "labels that could run together still give different names" {
  var kit = Kit()
  add(edit kit, "First", 1, ["a", "a b", "a_b", "A-B"])
  add(edit kit, "Second", 1, ["b c", "c", "b_c"])
  expect Set.of(required_shots(kit).map(shot => Namer(kit, Naming {}).name(shot))).size == 12
}

test "names differ even on a disk that ignores case and accents' spelling" (labels: List<Text>) {
  var kit = Kit()
  add(edit kit, "Setting", 1, labels + ["é", "e\u{301}x", "ÉX!", "ß", "ss?", "が", "か\u{3099}!"])
  names = required_shots(kit).map(shot => unicode.name_key(Namer(kit, Naming {}).name(shot)))
  expect Set.of(names).size == names.size
}
