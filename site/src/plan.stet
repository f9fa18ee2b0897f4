// Which shots to take from here on, and in what order.
import json { Json }
import ./checklist { Checklist }
import ./covering { propose }
import ./ordering { in_order, no_slower }
import ./pairs { Pair, any_shows, left_out, pairs_in, shows }
import ./shots { Shot, is_required }
import ./switches { Setup }
import ./timing { Timing }

pub type Minutes = Int where 1 <= it <= 6000, "Give from 1 to 6,000 minutes."

// With a time limit, the goal is as many pairs as will fit.
pub type Goal is Json = everything | every_pair | time_limit(Minutes)

// Where a route starts from. `seconds_spent` is the time that has gone since she chose the goal.
// `retakes` has the shots that she has asked to take again, which no goal or limit leaves out.
pub data Outset is Json {
  goal: Goal = :everything,
  captured: Set<Shot> = Set(),
  skipped: Set<Shot> = Set(),
  retakes: Set<Shot> = Set(),
  setup: Setup = Map(),
  seconds_spent: u32 = 0,
}

pub fn Outset.is_open(self, shot: Shot) -> Bool {
  not @captured.has(shot) and not @skipped.has(shot)
}

pub fn plan(checklist: Checklist, outset: Outset) -> List<Shot> {
  claim result.all_distinct(shot => shot)
  claim every shot in result { is_required(checklist.kit, shot) and outset.is_open(shot) }
  claim every shot: Shot {
    spec is_wanted = outset.goal == :everything or outset.retakes.has(shot)
    if is_wanted and is_required(checklist.kit, shot) and outset.is_open(shot) { result.has(shot) }
  }

  // A pair is only lost if she has skipped every shot that shows it.
  claim if outset.goal == :every_pair {
    every shot in checklist.shots {
      every pair: Pair {
        if outset.is_open(shot) and shows(shot, pair) {
          any_shows(result, pair)
            or any taken in checklist.shots { outset.captured.has(taken) and shows(taken, pair) }
        }
      }
    }
  }

  timing = Timing(checklist.kit, outset.setup)
  open = checklist.shots.filter(shot => outset.is_open(shot))
  if outset.goal == :everything { return in_order(timing, open) }

  // The retakes are settled first, and the rest is planned from where they end.
  retakes = in_order(timing, open.filter(shot => outset.retakes.has(shot)))
  others = open.filter(shot => not outset.retakes.has(shot))
  taken = checklist.among(outset.captured) + retakes
  onward = Timing { ..timing, start: timing.before(retakes, retakes.size) }
  whole = no_slower(timing, retakes + pair_route(onward, others, taken))
  :time_limit(minutes) = outset.goal else return whole

  // No pair is given up while there's time for them all.
  seconds = minutes * 60 - outset.seconds_spent
  if timing.total(whole) <= seconds { return whole }
  no_slower(timing, retakes + timed_route(onward, others, taken, seconds - timing.total(retakes)))
}

// A kit with one setting has no pairs, so there's nothing to shorten it by.
fn has_pairs(timing: Timing) -> Bool { timing.start.size > 1 }

fn pair_route(timing: Timing, open: [Shot], taken: [Shot]) -> List<Shot> {
  proved require open.all_distinct(shot => shot)
  claim is_selection(result, open)
  claim every pair: Pair {
    if any_shows(open, pair) { any_shows(result, pair) or any_shows(taken, pair) }
  }

  wanted = left_out(pairs_in(open), taken)
  route = as_proposed(open, propose(timing, open, wanted, none))
  is_enough = has_pairs(timing) and left_out(Set.of(wanted), route).is_empty()
  if is_enough { route } else { in_order(timing, open) }
}

fn timed_route(timing: Timing, open: [Shot], taken: [Shot], seconds: Int) -> List<Shot> {
  proved require open.all_distinct(shot => shot)
  claim is_selection(result, open)

  plain = timing.within(in_order(timing, open), seconds)
  if not has_pairs(timing) { return plain }

  // The search is greedy, and can do worse than the start of a full run.
  wanted = left_out(pairs_in(open), taken)
  searched = timing.within(as_proposed(open, propose(timing, open, wanted, seconds)), seconds)
  pairs = Set.of(wanted)
  if left_out(pairs, plain).size < left_out(pairs, searched).size { plain } else { searched }
}

spec fn is_selection(route: [Shot], open: [Shot]) -> Bool {
  route.all_distinct(shot => shot) and every shot in route { open.has(shot) }
}

// The open shots that were proposed, in the order that they were proposed.
fn as_proposed(open: [Shot], proposed: [Shot]) -> List<Shot> {
  proved require open.all_distinct(shot => shot)
  claim is_selection(result, open)

  ranks = Set.of(proposed)
  open.filter(shot => ranks.has(shot)).sorted_by(shot => ranks.position(shot) else 0)
}
