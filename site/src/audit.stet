// Compares the files in her folder with the ones that the kit needs.
import unicode
import ./kinds { Kind, Listed }
import ./names { Namer, format_of }
import ./near_miss { guess }
import ./shots { Shot }

// `found` is in the listing's order. `missing` has those of the wanted shots that have no file, and
// `strays` has the files that have none of the kit's names.
pub data Audit { found: List<Shot>, missing: List<Shot>, strays: List<Listed> }

// A listing's names are in this form, however the disk stored their accents.
pub fn listed_name(namer: Namer, shot: Shot) -> Text { unicode.nfc(namer.name(shot)) }

// A name has to be exactly right, since a web server would mind even its case.
pub fn audit(namer: Namer, required: [Shot], wanted: [Shot], files: [Text]) -> Audit {
  claim every shot in result.found { required.has(shot) }
  claim every shot in result.missing { wanted.has(shot) }
  claim every shot in required {
    spec has_file = files.has(listed_name(namer, shot))
    result.found.has(shot) == has_file
      and result.missing.has(shot) == (wanted.has(shot) and not has_file)
  }

  // Every other file is called unexpected.
  claim every name: Text {
    (any stray in result.strays { stray.name == name })
      == (files.has(name) and every shot in required { listed_name(namer, shot) != name })
  }

  // An icon or a document is never taken for a shot's file, whatever it's called.
  claim every stray in result.strays { stray.kind == :unknown or format_of(stray.name) is not none }

  // So the counts that she reads are right too.
  claim result.found.all_distinct(shot => shot)
  claim if wanted.all_distinct(shot => shot) { result.missing.all_distinct(shot => shot) }

  listed = Set.of(files)
  var expected = Set<Text>(), places = Map<Shot, Int>()
  for at, shot in required {
    invariant every done in required[..at] {
      places.has(done) == files.has(listed_name(namer, done))
        and expected.has(listed_name(namer, done))
    }

    invariant every done, _ in places { required[..at].has(done) }
    invariant every known in expected {
      any done in required[..at] { listed_name(namer, done) == known }
    }

    name = listed_name(namer, shot)
    if listed.position(name) is some(place) { places[shot] = place }
    expected.add(name)
  }

  found = places.keys().sorted_by(shot => places[shot])

  // Sorting loses none. The proof is slow without this step.
  prove every shot: Shot { found.has(shot) == places.has(shot) }

  possible = Set.of(required)
  strays = listed.keys().filter(name => not expected.has(name))
  Audit {
    found,
    missing: wanted.filter(shot => not places.has(shot)),
    strays: strays.map(name => Listed { name, kind: stray_kind(namer, name, possible, places) }),
  }
}

fn stray_kind(namer: Namer, name: Str, possible: Set<Shot>, found: Map<Shot, Int>) -> Kind {
  match guess(namer, name) {
    :misnamed(shot) if not possible.has(shot) => :impossible(shot)
    :misnamed(shot) if found.has(shot) => :second_copy(shot)
    guessed => guessed
  }
}
