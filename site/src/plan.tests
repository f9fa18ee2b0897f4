import random
import ./example { add, example_kit, ids_of }
import ./kit { Kit }
import ./ordering { in_order }
import ./samples { Pick, Sample, number_labels }
import ./switches { setup_for }

test "two rules can make a pair impossible between them, and it isn't called uncovered" {
  var kit = Kit()
  add(edit kit, "Screen", 1, ["Map", "List"])
  add(edit kit, "Theme", 1, ["Light", "Dark"])
  add(edit kit, "Device", 1, ["Phone", "Watch"])
  kit.put_rule(ids_of(kit, ["Map", "Watch"]))
  kit.put_rule(ids_of(kit, ["Dark", "Phone"]))
  named: List<Shot> = Checklist(kit).uncovered([]).map(pair => [pair.first, pair.second])
  expect named.size == 12 - 3 and not named.has(ids_of(kit, ["Map", "Dark"]))
}

test "a pair run needs each of its shots, given what's captured" (
  sample: Sample,
  picks: List<Pick>,
) {
  checklist = Checklist(sample.kit()) catch _ { return }
  if checklist.pairs.is_empty() { return }
  taken = picks.map(pick => checklist.shots[pick % checklist.shots.size])
  route =
    plan(checklist, Outset { goal: :every_pair, captured: Set.of(taken), setup: sample.setup() })
  expect checklist.uncovered(taken + route).is_empty()
  for shot in route {
    expect not checklist.uncovered(taken + route.filter(other => other != shot)).is_empty()
  }
}

test "skipping every Arabic shot loses Arabic's pairs, and only those" {
  checklist = Checklist(example_kit())
  arabic = ids_of(checklist.kit, ["Arabic"])[0]
  skipped = Set.of(checklist.shots.filter(shot => shot.has(arabic)))
  lost = checklist.uncovered(plan(checklist, Outset { goal: :every_pair, skipped }))
  expect lost.size == 6 + 3 + 2 + 3 and lost.all(pair => pair.second == arabic)
}

test "a timed run fits the time that's left" (sample: Sample, minutes: Pick, seconds_spent: u8) {
  checklist = Checklist(sample.kit()) catch _ { return }
  outset = Outset { goal: :time_limit(minutes + 1), setup: sample.setup(), seconds_spent }
  seconds = Timing(checklist.kit, outset.setup).total(plan(checklist, outset))
  expect seconds <= max(0, (minutes + 1) * 60 - seconds_spent)
}

test "a limit that a pair run would fit in loses no pair that it shows" (
  sample: Sample,
  captured: List<Pick>,
  retakes: List<Pick>,
) {
  checklist = Checklist(sample.kit()) catch _ { return }
  outset = Outset {
    goal: :every_pair,
    captured: Set.of(captured.filter_map(pick => checklist.shots.get(3 * pick))),
    retakes: Set.of(retakes.first_items(2).filter_map(pick => checklist.shots.get(pick))),
    setup: sample.setup(),
  }

  // The time that's left is just what the pair run takes.
  timing = Timing(checklist.kit, outset.setup)
  seconds = timing.total(plan(checklist, outset))
  minutes = seconds / 60 + 1
  seconds_spent = u32(minutes * 60 - seconds)
  timed = plan(checklist, Outset { ..outset, goal: :time_limit(minutes), seconds_spent })
  expect checklist.uncovered(outset.captured.keys() + timed).is_empty()
  expect timing.total(timed) <= seconds
}

test "a retake counts toward the time limit" (sample: Sample, minutes: Pick, pick: Pick) {
  checklist = Checklist(sample.kit()) catch _ { return }
  retake = checklist.shots[pick % checklist.shots.size]
  route = plan(checklist, Outset { goal: :time_limit(minutes + 1), retakes: Set.of([retake]) })
  seconds = Timing(checklist.kit, Map()).total(route)
  expect route.has(retake) and (route.size == 1 or seconds <= (minutes + 1) * 60)
}

test "a kit with one setting has no pairs, so a pair run takes every option" {
  var kit = Kit()
  add(edit kit, "Screen", 20, ["Home", "Inbox", "Search"])
  expect plan(Checklist(kit), Outset { goal: :every_pair }).size == 3
  expect plan(Checklist(kit), Outset { goal: :time_limit(1) }).size == 2
}

test "a short limit on a large kit is spent on the shots that need no slow switch" {
  set_time_limit(120s)
  var kit = Kit()
  add(edit kit, "Screen", 4, number_labels(30))
  add(edit kit, "Device", 150, number_labels(25))
  add(edit kit, "Language", 200, number_labels(25))
  checklist = Checklist(kit)
  outset = Outset { goal: :time_limit(2), setup: setup_for(kit, checklist.shots[777]) }

  // The first takes 8 s, and each of the others 4 + 8.
  expect plan(checklist, outset).size == 10
}

// These kits have hundreds or thousands of shots, which is more than the search weighs at a time.
test "a timed run shows no fewer pairs than the full run would in that time" {
  set_time_limit(240s)
  var dice = random.new(each(0..16)), kit = Kit()
  for _ in 0..2 + dice.below(2) {
    add(edit kit, "Setting", dice.below(120), number_labels(10 + dice.below(10)))
  }

  checklist = Checklist(kit)
  var setup = setup_for(kit, checklist.shots[dice.below(checklist.shots.size)])
  setup.retain((_, _) => dice.below(4) > 0)
  timing = Timing(kit, setup)
  full = in_order(timing, checklist.shots)
  for minutes in [2, 10, 60] {
    timed = plan(checklist, Outset { goal: :time_limit(minutes), setup })
    expect timing.total(timed) <= minutes * 60
    expect pairs_in(timed).size >= pairs_in(timing.within(full, minutes * 60)).size
  }
}
