// How long a route takes, going by her own estimates.
import ./kit { Kit }
import ./shots { Shot }
import ./switches { Setup }

// No option has this id, so a setting that's unknown always counts as needing a switch.
const unknown = 0

// `start` has her settings in the form of a shot, and `seconds` has how long each takes to change.
pub data Timing { start: Shot, seconds: List<Int>, shot_seconds: Int }

pub fn Timing.new(kit: Kit, setup: Setup) -> Timing {
  Timing {
    start: kit.settings.map(setting => setup.get(setting.id) else unknown),
    seconds: kit.settings.map(setting => Int(setting.seconds)),
    shot_seconds: kit.shot_seconds,
  }
}

pub fn Timing.between(self, from: Shot, to: Shot) -> Int {
  var total = 0
  for at, seconds in @seconds {
    if from[at] != to[at] { total += seconds }
  }

  total
}

// Where she is just before the shot at this index.
pub fn Timing.before(self, route: [Shot], index: Int) -> read Shot {
  if index == 0 { @start } else { route[index - 1] }
}

// The time to switch to the shot at this index, and to take it.
fn Timing.step(self, route: [Shot], index: Int) -> Int {
  @between(@before(route, index), route[index]) + @shot_seconds
}

pub fn Timing.total(self, route: [Shot]) -> Int {
  var total = 0
  for index in 0..route.size { total += @step(route, index) }
  total
}

// As much of the route as fits in the time.
pub fn Timing.within(self, route: [Shot], seconds: Int) -> List<Shot> {
  var spent = 0
  for index in 0..route.size {
    spent += @step(route, index)
    if spent > seconds { return route[..index].list() }
  }

  route.list()
}

// How often the setting at this position has to be set or changed.
pub fn Timing.switch_count(self, route: [Shot], at: Int) -> Int {
  var count = 0
  for index, shot in route {
    if @before(route, index)[at] != shot[at] { count += 1 }
  }

  count
}

pub fn Timing.slowest_first(self) -> List<Int> {
  List.filled_by(@seconds.size, at => at).sorted_by(at => -@seconds[at])
}
