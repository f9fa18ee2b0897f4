import ./example { add, example_kit, ids_of }
import ./samples { Sample, number_labels }

test "the example needs 282 of its 324 combinations" {
  kit = example_kit()
  shots = checked_shots(kit)

  // The first rule takes 2 × 2 × 3 × 3 = 36, and the second takes 3 × 2 = 6 others.
  expect combinations(kit.settings).size == 324 and shots.size == 324 - 36 - 6
  expect shots[0] == ids_of(kit, ["Sign in", "Filled", "Light", "Phone", "English"])
  expect shots.has(ids_of(kit, ["Checkout", "Empty", "Dark", "Tablet", "German"]))
  expect not shots.has(ids_of(kit, ["Checkout", "Empty", "Dark", "Tablet", "Arabic"]))
  expect not shots.has(ids_of(kit, ["Profile", "Empty", "Dark", "Phone", "German"]))
}

test "a kit that has no checklist says why" {
  var kit = Kit()
  expect checked_shots(kit) fails :no_settings
  add(edit kit, "Theme", 5, [])
  expect checked_shots(kit) fails :no_options("Theme")
  kit.set_options(kit.settings[0].id, ["Light"])
  kit.put_rule(ids_of(kit, ["Light"]))
  expect checked_shots(kit) fails :all_impossible
}

test "the largest kit is taken, and one option more is refused" {
  var kit = Kit()
  for size in [100, 100, 2] { add(edit kit, "Setting", 1, number_labels(size)) }
  expect checked_shots(kit).size == max_combinations
  kit.set_options(kit.settings[0].id, number_labels(101))
  expect checked_shots(kit) fails :too_many
}

test "a rule's count is that of the combinations that it applies to" (sample: Sample) {
  kit = sample.kit()
  for rule in kit.rules {
    expect ruled_out_count(kit, rule)
      == combinations(kit.settings).count(shot => rules_out(rule, shot))
  }
}
