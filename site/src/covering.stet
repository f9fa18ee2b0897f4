// Searches for a quick route that shows some pairs. This only proposes one, and plan.stet sees to
// it that the rules are kept.
import random
import ./kit { OptionId }
import ./ordering { detour, no_slower }
import ./pairs { Pair, pairs_of }
import ./shots { Shot }
import ./timing { Timing }

// About how many shots the search may weigh in all, which keeps a large kit from freezing the page.
const effort = 400_000

// Each attempt minds the time of a switch by one of these shares. Minding it less gives fewer
// shots, and minding it more gives fewer switches, so it takes a try to tell which is quicker.
const thrifts = [0.1, 0.5, 0.0, 0.25, 1.0, 0.03]

const rounds = 3

// The most settings that a pool's shots share.
const most_shared = 4

// The search knows shots and pairs by number. `pairs` has each shot's, and `holders` has the shots
// that show each pair.
type Table {
  timing: Timing,
  shots: List<Shot>,
  numbers: Map<Shot, Int>,
  pairs: List<List<Int>>,
  holders: List<List<Int>>,
}

// `shown` counts the route's shots that show each pair.
type Attempt { route: List<Shot>, shown: List<Int> }

// `reach` is how many shots are weighed for each one that's picked.
type Strategy { seed: Int, thrift: F64, reach: Int, time_limit: Int? }

// The same arguments always give the same route, so a reload doesn't change her checklist.
pub fn propose(timing: Timing, shots: [Shot], wanted: [Pair], time_limit: Int?) -> List<Shot> {
  table = Table(timing, shots, wanted)
  likely_size = 1 + 4 * wanted.size / max(1, pairs_of(timing.start).size)
  attempt_count = (effort / max(1, shots.size * likely_size)).clamp(1, thrifts.size)
  reach = max(50, effort / likely_size)
  attempts = List.filled_by(attempt_count, number => {
    var attempt = Attempt { route: [], shown: List.filled(wanted.size, 0) }

    // Polishing saves time, which the next round may have a use for.
    for _ in 0..rounds {
      attempt.extend(table, Strategy { seed: number, thrift: thrifts[number], reach, time_limit })
      attempt.polish(table)
    }

    attempt
  })

  best = attempts.min_by(it => (it.shown.count(times => times == 0), timing.total(it.route)))
    else panic("there's always an attempt")
  best.route
}

fn Table.new(timing: Timing, shots: [Shot], wanted: [Pair]) -> Table {
  pair_numbers = Set.of(wanted)
  pairs = shots.map(shot => pairs_of(shot).filter_map(pair => pair_numbers.position(pair)))
  var numbers = Map<Shot, Int>(), holders = List.filled(wanted.size, List<Int>())
  for number, shot in shots {
    numbers[shot] = number
    for pair in pairs[number] { holders[pair].push(number) }
  }

  Table { timing, shots: shots.list(), numbers, pairs, holders }
}

fn Table.pairs_of(self, shot: Shot) -> [Int] { @pairs[@numbers[shot]] }

// Keeps adding the shot that shows the most new pairs for its time, until none helps or fits.
fn Attempt.extend(edit self, table: Table, strategy: Strategy) {
  timing = table.timing
  var gains = table.pairs.map(pairs => pairs.count(pair => @shown[pair] == 0))
  var time_left = (strategy.time_limit else Int.max_value()) - timing.total(@route)
  var pools = Pools(table, strategy)
  loop {
    here = copy timing.before(@route, @route.size)
    best = pools.draw(here, gains, strategy.reach).max_by(shot => {
      switching = timing.between(here, table.shots[shot])
      if switching + timing.shot_seconds > time_left { return 0.0 }
      F64(gains[shot]) / (strategy.thrift * F64(switching) + F64(timing.shot_seconds + 1))
    }) else return

    time_left -= timing.between(here, table.shots[best]) + timing.shot_seconds
    if time_left < 0 { return }
    @route.push(table.shots[best])
    for pair in table.pairs[best] {
      @shown[pair] += 1
      if @shown[pair] > 1 { continue }
      for holder in table.holders[pair] { gains[holder] -= 1 }
    }
  }
}

// Shots to pick from, in a shuffled order. A pool has those that share their options of the slowest
// few settings, and is filed under those options. So the one that's filed under none has them all.
type Pools { slowest: List<Int>, by_options: Map<List<OptionId>, List<Int>> }

// One pool is enough if every shot can be weighed each time, or if there's no time limit, since the
// route then has to go everywhere and is put in order afterward.
fn Pools.new(table: Table, strategy: Strategy) -> Pools {
  var numbers = List.filled_by(table.shots.size, shot => shot), shuffler = random.new(strategy.seed)
  shuffler.shuffle(edit numbers)
  depth = if numbers.size <= strategy.reach or strategy.time_limit is none {
    0
  } else {
    min(most_shared, table.timing.start.size - 1)
  }

  var pools = Pools { slowest: table.timing.slowest_first()[..depth].list(), by_options: Map() }
  for number in numbers {
    for options in pools.keys(table.shots[number]) {
      pools.by_options.get_or_insert(options, []).push(number)
    }
  }

  pools
}

fn Pools.keys(self, shot: Shot) -> List<List<OptionId>> {
  List.filled_by(@slowest.size + 1, depth => @slowest[..depth].map(at => shot[at]))
}

// About `reach` shots that would show a new pair. Few of a large kit's shots are near `here`, so a
// share comes from each pool that it's in.
fn Pools.draw(edit self, here: Shot, gains: [Int], reach: Int) -> List<Int> {
  share = reach / (@slowest.size + 1)
  var drawn = List<Int>()
  for options in @keys(here) {
    if edit @by_options.get(options) is some(pool) {
      drop_useless(edit pool, gains, share)
      drawn.extend(pool.first_items(share))
    }
  }

  drawn
}

fn drop_useless(edit pool: List<Int>, gains: [Int], reach: Int) {
  var at = 0
  while at < min(pool.size, reach) {
    if gains[pool[at]] == 0 { pool.swap_remove(at) } else { at += 1 }
  }
}

fn Attempt.polish(edit self, table: Table) {
  @route = no_slower(table.timing, @route)
  for index in reverse 0..@route.size { @replace_or_drop(table, index) }

  // A replacement may have made a later shot needless.
  for index in reverse 0..@route.size {
    if @only_in(table, index).is_empty() { @drop(table, index) }
  }
}

// The pairs that would be lost without the shot at this index.
fn Attempt.only_in(self, table: Table, index: Int) -> List<Int> {
  table.pairs_of(@route[index]).filter(pair => @shown[pair] == 1)
}

// A shot is often needed for just a pair or two, so its other settings can be left as they are.
fn Attempt.replace_or_drop(edit self, table: Table, index: Int) {
  needed = @only_in(table, index)
  @drop(table, index)
  pair = needed.first() else return
  fits = table.holders[pair].filter(shot => needed.all(other => table.pairs[shot].has(other)))
  before = copy table.timing.before(@route, index)
  best = fits.min_by(shot => detour(table.timing, before, table.shots[shot], @route, index))
    else panic("the shot that was dropped fits")
  @route.insert(index, table.shots[best])
  for shown in table.pairs[best] { @shown[shown] += 1 }
}

fn Attempt.drop(edit self, table: Table, index: Int) {
  for pair in table.pairs_of(@route.remove(index)) { @shown[pair] -= 1 }
}
