// Puts shots in an order that takes little switching. The quickest order of all would be a
// traveling salesman's, so this nests the settings by slowness, and then looks for shortcuts.
import ./shots { Shot }
import ./timing { Timing }

// About how many shortcuts to try in one pass, and the most passes to make.
const tries_per_pass = 100_000
const max_passes = 6

// The search only ranks the shots, so no mistake in it could lose or repeat one.
pub fn in_order(timing: Timing, shots: [Shot]) -> List<Shot> {
  claim is_permutation(result, shots)

  var ranks = Map<Shot, Int>()
  for rank, shot in find_route(timing, shots) { ranks[shot] = rank }
  shots.sorted_by(shot => ranks.get(shot) else panic("the route has every shot"))
}

// Orders a route afresh, unless it's already as quick as that would make it.
pub fn no_slower(timing: Timing, route: [Shot]) -> List<Shot> {
  claim is_permutation(result, route)

  ordered = in_order(timing, route)
  if timing.total(ordered) < timing.total(route) { ordered } else { route.list() }
}

fn find_route(timing: Timing, shots: [Shot]) -> List<Shot> {
  levels = timing.slowest_first()
  var route = List<Shot>()
  nest(timing, shots, levels, edit route)

  // Nesting changes the slowest setting as seldom as can be, and no shortcut may undo that.
  var weighted = copy timing
  if levels.first() is some(slowest) { weighted.seconds[slowest] += 4 * timing.seconds.sum() }
  reach = max(8, tries_per_pass / max(1, route.size))
  for _ in 0..max_passes {
    has_reversed = reverse_stretches(weighted, edit route, reach)
    has_moved = move_single_shots(weighted, edit route, reach)
    if not (has_reversed or has_moved) { break }
  }

  route
}

// Finishes with one option of the first level before going on to the next. It begins with the
// option that she's on, so quick settings sweep back and forth and are never wound back.
fn nest(timing: Timing, shots: [Shot], levels: [Int], edit route: List<Shot>) {
  at = levels.first() else return route.extend(shots)
  var groups = shots.group_by(shot => shot[at]).values()
  while not groups.is_empty() {
    here = copy timing.before(route, route.size)
    nearest = groups.find_where(group => group[0][at] == here[at])
      else groups.find_min_by(group => group.map(shot => timing.between(here, shot)).min() else 0)
      else return
    nest(timing, groups.remove(nearest), levels[1..], edit route)
  }
}

// The time that it takes to go from a shot to the one at this index, which is 0 past the end.
fn onward(timing: Timing, from: Shot, route: [Shot], index: Int) -> Int {
  if index < route.size { timing.between(from, route[index]) } else { 0 }
}

// Takes a stretch of the route backward wherever that saves time. Returns whether any did.
fn reverse_stretches(timing: Timing, edit route: List<Shot>, reach: Int) -> Bool {
  var has_saved = false
  for first in 0..route.size {
    before = copy timing.before(route, first)
    for last in first + 1..min(route.size, first + reach) {
      now = timing.between(before, route[first]) + onward(timing, route[last], route, last + 1)
      then = timing.between(before, route[last]) + onward(timing, route[first], route, last + 1)
      if then < now {
        route[first..last + 1].reverse()
        has_saved = true
      }
    }
  }

  has_saved
}

// The time that a shot adds when it's taken between `before` and the one at this index.
pub fn detour(timing: Timing, before: Shot, shot: Shot, route: [Shot], index: Int) -> Int {
  timing.between(before, shot)
    + onward(timing, shot, route, index)
    - onward(timing, before, route, index)
}

// Moves each shot to wherever nearby it adds the least time. Returns whether any moved.
fn move_single_shots(timing: Timing, edit route: List<Shot>, reach: Int) -> Bool {
  var has_saved = false
  for from in 0..route.size {
    var best = from
    var least = detour(timing, timing.before(route, from), route[from], route, from + 1)
    for to in max(0, from - reach / 2)..=min(route.size, from + reach / 2) {
      if to == from or to == from + 1 { continue }
      added = detour(timing, timing.before(route, to), route[from], route, to)
      if added < least { (best, least) = (to, added) }
    }

    if best == from { continue }
    shot = route.remove(from)
    route.insert(if best > from { best - 1 } else { best }, shot)
    has_saved = true
  }

  has_saved
}
