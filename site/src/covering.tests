import ./example { example_kit }
import ./pairs { left_out, pairs_in }
import ./samples { Sample, Shape }
import ./shots { required_shots }
import ./switches { Setup }

fn expect_lean_cover(sample: Sample) {
  shots = required_shots(sample.kit())
  wanted = pairs_in(shots)
  route = propose(Timing(sample.kit(), sample.setup()), shots, wanted.keys(), none)
  expect left_out(wanted, route).is_empty()
  for shot in route {
    expect not left_out(wanted, route.filter(other => other != shot)).is_empty()
  }
}

test "a proposal shows every pair, and needs each of its shots" (sample: Sample) {
  expect_lean_cover(sample)
}

test "a shot that a replacement has made needless is dropped" {
  slow = Shape { size: 3, seconds: 58, starts_on: 0 }
  expect_lean_cover(Sample {
    first: Shape { ..slow, seconds: 1 },
    others: [slow, slow, slow],
    bans: [],
  })
}

test "a proposal fits its time limit" (sample: Sample, seconds: u16) {
  shots = required_shots(sample.kit())
  timing = Timing(sample.kit(), sample.setup())
  expect timing.total(propose(timing, shots, pairs_in(shots).keys(), Int(seconds))) <= seconds
}

test "the example's 109 pairs take hardly more than the 18 shots that two of its settings need" {
  kit = example_kit()
  shots = required_shots(kit)
  timing = Timing(kit, Setup())
  route = propose(timing, shots, pairs_in(shots).keys(), none)
  expect pairs_in(shots).size == 109 and route.size <= 21

  // Nine pairs of a language and a device take at least 3 + 7 switches.
  expect timing.slowest_first()[..2].map(at => timing.switch_count(route, at)) == [3, 7]
}

test "a short run is chosen for its time, and shows more than the start of a long one" {
  kit = example_kit()
  shots = required_shots(kit)
  (timing, wanted) = (Timing(kit, Setup()), pairs_in(shots).keys())
  long = propose(timing, shots, wanted, none)
  for seconds in [300, 600, 900] {
    short = propose(timing, shots, wanted, seconds)
    expect pairs_in(short).size > pairs_in(timing.within(long, seconds)).size
  }
}
