// All that a kit needs, which is worked out once for each version of the kit.
import ./kit { Kit }
import ./pairs { Pair, any_shows, left_out, pairs_in }
import ./shots { Shot, checked_shots, is_required }

// A pair is valid if some possible shot shows it. That leaves out those that a rule names, and also
// those that several rules make impossible between them.
pub type Checklist {
  pub readonly kit: Kit,
  pub readonly shots: List<Shot>,
  pub readonly pairs: Set<Pair>,
}
  claim every shot: Shot { @shots.has(shot) == is_required(@kit, shot) }
  claim @shots.all_distinct(shot => shot)
  claim every pair: Pair { @pairs.has(pair) == any_shows(@shots, pair) }

pub fn Checklist.new(kit: Kit) -> Checklist {
  claim if succeeds { result.kit == kit }

  shots = checked_shots(kit)
  Checklist { kit, pairs: pairs_in(shots), shots }
}

// Those of the shots that the kit needs. Her progress may have others, from before a change to it.
pub fn Checklist.among(self, shots: Set<Shot>) -> List<Shot> {
  claim every shot: Shot { result.has(shot) == (shots.has(shot) and @shots.has(shot)) }
  claim result.all_distinct(shot => shot)

  required = Set.of(@shots)
  shots.keys().filter(shot => required.has(shot))
}

// Every valid pair that none of these shots shows, and no other.
pub fn Checklist.uncovered(self, shots: [Shot]) -> List<Pair> {
  claim every pair: Pair {
    result.has(pair) == (any_shows(@shots, pair) and not any_shows(shots, pair))
  }

  claim result.all_distinct(pair => pair)

  left_out(@pairs, shots)
}
