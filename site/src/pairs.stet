// Pairs of options, which are what a shortened run tries to show.
import ./kit { OptionId }
import ./shots { Shot }

// Options of two different settings. `first` is of the one that comes first in the kit.
pub data Pair { first: OptionId, second: OptionId }

pub spec fn shows(shot: [OptionId], pair: Pair) -> Bool {
  any later in 0..shot.size { shot[later] == pair.second and shot[..later].has(pair.first) }
}

pub spec fn any_shows(shots: [Shot], pair: Pair) -> Bool {
  any shot in shots { shows(shot, pair) }
}

pub fn pairs_of(shot: Shot) -> List<Pair> {
  claim every pair: Pair { result.has(pair) == shows(shot, pair) }

  var pairs = List<Pair>()
  for later, second in shot {
    for first in shot[..later] { pairs.push(Pair { first, second }) }
  }

  pairs
}

pub fn pairs_in(shots: [Shot]) -> Set<Pair> {
  claim every pair: Pair { result.has(pair) == any_shows(shots, pair) }

  var pairs = Set<Pair>()
  for shot in shots { pairs.extend(pairs_of(shot)) }
  pairs
}

// Those of the pairs that none of the shots shows.
pub fn left_out(pairs: Set<Pair>, shots: [Shot]) -> List<Pair> {
  claim every pair: Pair {
    result.has(pair) == (pairs.has(pair) and not any_shows(shots, pair))
  }

  claim result.all_distinct(pair => pair)

  shown = pairs_in(shots)
  pairs.keys().filter(pair => not shown.has(pair))
}

expect pairs_of([7]).is_empty()

expect left_out(pairs_in([[1, 3, 5], [2, 3, 5]]), [[1, 3, 5], [2, 4, 5]])
  == [Pair { first: 2, second: 3 }]
