import ./example { add, ids_of }
import ./kit { Kit }
import ./listing { Listing }
import ./names { Naming }
import ./samples { Pick, Sample }
import ./shots { required_shots }

test "a stray's name is read for what it was meant to be" {
  var kit = Kit()
  add(edit kit, "Device", 1, ["Phone", "Phone landscape", "Watch"])
  add(edit kit, "Theme", 1, ["Light", "Dark"])
  kit.put_rule(ids_of(kit, ["Watch", "Light"]))
  shots = required_shots(kit)
  files: List<Text> = [
    "dark-ui_phone_light.png", "dark-ui_phone_light (1).png", "Dark-UI_phone_dark.png",
    "light phone landscape.jpg", "dark-ui_watch_light.png", "phone_light_dark.png", "cover.png",
  ]
  checked = audit(Namer(kit, Naming { prefix: "Dark UI" }), shots, shots, files)
  expect checked.found == shots[..1] and checked.missing == shots[1..]
  expect checked.strays.map(stray => stray.kind) == [
    :second_copy(ids_of(kit, ["Phone", "Light"])),
    :misnamed(ids_of(kit, ["Phone", "Dark"])),
    :misnamed(ids_of(kit, ["Phone landscape", "Light"])),
    :impossible(ids_of(kit, ["Watch", "Light"])),
    :unknown,
    :unknown,
  ]
}

test "exactly the deleted files are missing" (sample: Sample, prefix: Text, deleted: List<Pick>) {
  shots = required_shots(sample.kit())
  namer = Namer(sample.kit(), Naming { prefix })
  gone = deleted.filter_map(index => shots.get(index))
  kept = shots.filter(shot => not gone.has(shot))
  listing = kept.map(shot => "-rw-r--r-- 1 ada ada 20 Jan  8 10:02 {namer.name(shot)}").join("\n")
  expect audit(namer, shots, shots, Listing.of_text(listing).names)
    == Audit { found: kept, missing: shots.filter(shot => gone.has(shot)), strays: [] }
}

test "the shots that are found keep the listing's order, and a repeated name counts once" {
  var kit = Kit()
  add(edit kit, "Screen", 1, ["Home", "Cart", "Help"])
  shots = required_shots(kit)
  files: List<Text> = ["help.png", "home.png", "help.png", "logo.png", "logo.png"]
  checked = audit(Namer(kit, Naming {}), shots, shots[..2], files)
  expect checked.found == [shots[2], shots[0]] and checked.missing == [shots[1]]
  expect checked.strays == [Listed { name: "logo.png", kind: :unknown }]
}

test "a name is found however the disk spells its letters" (label: Text) {
  var kit = Kit()
  add(edit kit, "Language", 1, [label, "한국어", "ガイド", "हिन्दी", "العربية"])
  (shots, namer) = (required_shots(kit), Namer(kit, Naming {}))
  listing = unicode.nfd(shots.map(shot => namer.name(shot)).join("\n"))
  expect audit(namer, shots, shots, Listing.of_text(listing).names).found == shots
}
