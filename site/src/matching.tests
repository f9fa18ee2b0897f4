import ./example { example_kit }
import ./listed { sorted_out }
import ./names { Naming }
import ./samples { Pick, without_rules }
import ./shots { required_shots }

// What became of the picture of a shot that she has captured.
type Saved = unnamed | unnamed_and_left_out | named | misnamed | lost_and_left_out

// She knows what's in each picture, and the page doesn't. Some of her shots are hidden by a rule.
test "each picture gets the name of the shot that it shows, or keeps its own if that's hidden" (
  session: List<(u16, Saved, Pick)>,
) {
  kit = example_kit()
  (all, required) = (required_shots(without_rules(kit)), required_shots(kit))
  namer = Namer(kit, Naming {})

  var captured = List<Shot>(), files: List<(Int, Text)> = [(3, "logo.svg")], left_out = LeftOut {}
  var expected = List<Rename>()
  for (pick, saved, place) in session {
    shot = all[pick % all.size]
    if captured.has(shot) { continue }
    captured.push(shot)
    name = match saved {
      :unnamed | :unnamed_and_left_out => "IMG_{captured.size + 7}.PNG"
      :named => namer.name(shot)
      :misnamed => "Copy of {namer.name(shot)}"
      :lost_and_left_out => "notes.pdf"
    }

    files.push((place, name))
    if saved is :unnamed_and_left_out | :lost_and_left_out {
      left_out.files.add(name)
      left_out.shots.add(shot)
    } else if saved != :named and required.has(shot) {
      expected.push(Rename { from: name, to: namer.name(shot) })
    }
  }

  names = files.sorted_by(it => it.0).map(it => it.1)
  hidden = captured.filter(shot => not required.has(shot))
  listed = sorted_out(kit, Naming {}, names, hidden: hidden)
  renames = Matching(listed, captured, Set(), left_out).renames(kit, namer)
  expect renames.sorted_by(it => it.to) == expected.sorted_by(it => it.to)
}

fn matched(pictures: Int, waiting: Int) -> Matching {
  listed = List.filled_by(pictures, n => Listed { name: "{n}.png", kind: :picture })
  Matching(listed, List.filled_by(waiting, n => [n]), Set(), LeftOut {})
}

test "the counts only differ if there are both pictures and waiting shots" {
  counts = [(0, 0), (0, 2), (2, 0), (2, 2), (1, 2), (2, 1)]
  expect counts.filter(((a, b)) => matched(a, b).counts_differ()) == [(1, 2), (2, 1)]
  expect counts.filter(((a, b)) => matched(a, b).has_spare_pictures()) == [(2, 0), (2, 1)]
  expect counts.map(((a, b)) => matched(a, b).rows(Kit()).size) == [0, 0, 2, 2, 2, 2]
}
