// The geometry of the route's picture, which has a lane for each setting and a step for each shot.
import ./kit { Kit, OptionId, Setting }
import ./shots { Shot }

// Shots in a row that share an option.
pub data Stretch { key start: Int, length: Int, option: OptionId }
pub data Lane { setting: Setting, stretches: List<Stretch> }

// The slowest setting has the top lane.
pub fn lanes(kit: Kit, route: [Shot]) -> List<Lane> {
  all = List.filled_by(kit.settings.size, at => {
    Lane { setting: kit.settings[at], stretches: stretches(route.map(shot => shot[at])) }
  })

  all.sorted_by(lane => -lane.setting.seconds)
}

fn stretches(options: [OptionId]) -> List<Stretch> {
  var found = List<Stretch>(), start = 0
  for run in options.chunks_by(option => option) {
    found.push(Stretch { start, length: run.size, option: run[0] })
    start += run.size
  }

  found
}

pub fn Lane.switch_count(self) -> Int { max(0, @stretches.size - 1) }

// An SVG path round every stretch of one option, in a box that's one unit high.
pub fn Lane.outline(self, option: OptionId) -> Text {
  own = @stretches.filter(stretch => stretch.option == option)
  own.map(stretch => "M{stretch.start} 0h{stretch.length}v1H{stretch.start}z").join("")
}

expect stretches([]).is_empty()

expect stretches([4, 4, 5, 4]).map(it => (it.start, it.length, it.option))
  == [(0, 2, 4), (2, 1, 5), (3, 1, 4)]
