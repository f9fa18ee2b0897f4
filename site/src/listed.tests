import ./example { add, ids_of }
import ./kit { Kit }
import ./names { Naming }
import ./samples { grid_kit }
import ./shots { required_shots }

// `hidden` has the captured shots that a rule now hides.
pub fn sorted_out(
  kit: Kit,
  naming: Naming,
  files: List<Text>,
  hidden: List<Shot> = [],
) -> List<Listed> {
  namer = Namer(kit, naming)
  (required, listing) = (required_shots(kit), Listing.of_dropped(files))
  checked = audit(namer, required, [], listing.names)
  sort_out(namer, naming.format, required, hidden, listing, checked)
}

test "a picture has the kit's format and no guess, and keeps its spelling" {
  var kit = Kit()
  add(edit kit, "Screen", 1, ["Home", "Cart", "Help", "Feed"])
  kit.put_rule(ids_of(kit, ["Feed"]))
  [home, cart, help, feed] =
    ["Home", "Cart", "Help", "Feed"].map(it => ids_of(kit, [it])) else return
  files: List<Text> = [
    "home.jpg", "e\u{301}cran.JPEG", "logo.png", "home 2.jpg", "Cart.jpeg", "help.png", "Feed.jpg",
    "1.jpg", "1.jpg",
  ]
  expect sorted_out(kit, Naming { format: :jpg }, files).map(file => (file.name, file.kind)) == [
    ("home.jpg", :well_named(home)),
    ("e\u{301}cran.JPEG", :picture),
    ("home 2.jpg", :second_copy(home)),
    ("Cart.jpeg", :misnamed(cart)),
    ("help.png", :in_other_format(help)),
    ("Feed.jpg", :impossible(feed)),
    ("1.jpg", :picture),
  ]
}

test "a hidden shot's own file is never taken for a picture" {
  var kit = grid_kit()
  hidden = required_shots(kit)[1]
  kit.put_rule(hidden)
  expect sorted_out(kit, Naming {}, ["off_on.png"], hidden: [hidden])
    == [Listed { name: "off_on.png", kind: :well_named(hidden) }]
}

test "a file is sorted out by its whole name, though the check cuts that short" {
  (kit, file) = (grid_kit(), "my  off_on.png")
  expect Listing.of_dropped([file]).names == ["off_on.png"]
  expect sorted_out(kit, Naming {}, [file])
    == [Listed { name: file, kind: :misnamed(required_shots(kit)[1]) }]
}
