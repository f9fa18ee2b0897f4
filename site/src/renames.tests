import ./samples { Pick, Sample, Style, without_rules }
import ./shots { required_shots }

// Every setting's options are numbered from 0, so names often clash. Some captured shots may be
// hidden by a rule.
test "a new order lists just the names that change, and clashes if another shot gets one" (
  sample: Sample,
  picks: List<u8>,
  front: Pick,
) {
  kit = sample.kit()
  compare(kit, picks, Naming {}, Naming { order: [kit.settings[front % kit.settings.size].id] })
}

test "new usual options list just the names that change, and clash if another shot gets one" (
  sample: Sample,
  picks: List<u8>,
  was: Style,
  now: Style,
) {
  kit = sample.kit()
  compare(kit, picks, was.naming(kit), Style { ..was, usual: now.usual }.naming(kit))
}

fn compare(kit: Kit, picks: [u8], was: Naming, naming: Naming) {
  all = required_shots(without_rules(kit))
  captured = Set.of(picks.first_items(4).map(pick => all[pick % all.size]))
  (before, after) = (Namer(kit, was), Namer(kit, naming))
  renames = captured.map(shot => Rename { from: before.name(shot), to: after.name(shot) })
  named = required_shots(kit) + captured.keys()
  lost =
    captured.filter(shot => named.any(it => it != shot and after.name(it) == before.name(shot)))

  asked = question(Design { kit, naming: was }, Design { kit, naming }, captured)
  expect (asked?.renames else []) == renames.filter(it => it.from != it.to)
  expect asked?.clash == lost.keys().first().map(shot => before.name(shot))
}
