import ./samples { Pick, Sample }
import ./shots { required_shots }

// Every setting's options are numbered from 0, so names often clash. Some captured shots may be
// hidden by a rule.
test "a new order lists just the names that change, and clashes if another shot gets one" (
  sample: Sample,
  picks: List<u8>,
  front: Pick,
) {
  kit = sample.kit()
  var unruled = copy kit
  for rule in kit.rules { unruled.remove_rule(rule) }
  all = required_shots(unruled)
  captured = Set.of(picks.first_items(4).map(pick => all[pick % all.size]))
  naming = Naming { order: [kit.settings[front % kit.settings.size].id] }
  (before, after) = (Namer(kit, Naming {}), Namer(kit, naming))
  renames = captured.map(shot => Rename { from: before.name(shot), to: after.name(shot) })
  named = required_shots(kit) + captured.keys()
  lost =
    captured.filter(shot => named.any(it => it != shot and after.name(it) == before.name(shot)))

  asked = question(Design { kit, naming: Naming {} }, Design { kit, naming }, captured)
  expect (asked?.renames else []) == renames.filter(it => it.from != it.to)
  expect asked?.clash == lost.keys().first().map(shot => before.name(shot))
}
