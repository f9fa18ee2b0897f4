import ./example { example_kit }
import ./samples { Sample }
import ./shots { required_shots }
import ./switches { Setup, setup_for, switches }

// Tries every order.
fn least_time(timing: Timing, shots: [Shot]) -> Int {
  times = shots.map(first => {
    rest = shots.filter(shot => shot != first)
    timing.total([first]) + least_time(Timing { ..timing, start: first }, rest)
  })

  times.min() else 0
}

test "the slowest setting is put on each of its options once" (sample: Sample) {
  timing = Timing(sample.kit(), sample.setup())
  shots = required_shots(sample.kit())
  at = timing.slowest_first()[0]
  to_reach = Set.of(shots.map(shot => shot[at])).count(id => id != timing.start[at])
  expect timing.switch_count(in_order(timing, shots), at) == to_reach
}

test "with no rules, no order is quicker" (sample: Sample) {
  kit = Sample { ..sample, bans: [] }.kit()
  timing = Timing(kit, Setup())
  shots = required_shots(kit)

  // To reach every combination of the slowest n settings, one of them has to change once for each
  // but the first. So this is the least that any order can take.
  var least = timing.seconds.sum() + shots.size * kit.shot_seconds, blocks = 1
  for setting in kit.settings.sorted_by(setting => -setting.seconds) {
    least += blocks * (setting.options.size - 1) * setting.seconds
    blocks *= setting.options.size
  }

  expect timing.total(in_order(timing, shots)) == least
}

test "a shortcut is found that nesting alone would miss" {
  timing = Timing { start: [1, 1, 1], seconds: [10, 9, 8], shot_seconds: 0 }
  shots: List<Shot> = [[1, 1, 2], [1, 2, 1], [1, 2, 2], [2, 1, 2]]
  expect in_order(timing, shots) == [[1, 2, 1], [1, 2, 2], [1, 1, 2], [2, 1, 2]]
  expect timing.total(in_order(timing, shots)) == least_time(timing, shots)
}

test "a route's time is that of the switches that she's told to make" (sample: Sample) {
  kit = sample.kit()
  timing = Timing(kit, sample.setup())
  route = in_order(timing, required_shots(kit))
  var setup = sample.setup(), seconds = 0
  for shot in route {
    seconds += switches(kit, setup, shot).sum(switch => switch.seconds) + kit.shot_seconds
    setup = setup_for(kit, shot)
  }

  expect timing.total(route) == seconds
}

test "the example changes one setting at a time" {
  kit = example_kit()
  timing = Timing(kit, Setup())
  route = in_order(timing, required_shots(kit))
  counts = timing.slowest_first().map(at => timing.switch_count(route, at))
  expect counts[..3] == [3, 7, 10]
  expect counts.sum() == 5 + 281
}
