// The order in which pictures were taken, going by the names that a screenshot tool gave them.
import ./cut_name { CutName, values_of }
import ./stamps { may_be_misread, stamp_of }

pub type Basis = time | number | listing

// The order `is_in_doubt` if some name has a time, and any may have been misread or missed.
pub data Sequence { basis: Basis, names: List<Text>, is_in_doubt: Bool = false }

pub fn sequence(names: [Text]) -> Sequence {
  claim is_permutation(result.names, names)
  claim (result.basis == :time) == every name in names { stamp_of(name) is not none }
  claim if result.basis == :listing { result.names == names }
  claim if result.basis == :time {
    every at in 1..result.names.size {
      stamp_of(result.names[at - 1]) is some(a) and stamp_of(result.names[at]) is some(b) and a <= b
    }
  }

  claim if result.basis == :number {
    every at in 1..result.names.size {
      values_of(result.names[at - 1]) <= values_of(result.names[at])
    }
  }

  is_in_doubt = names.size > 1 and may_be_misread(names)
  if names.all(name => stamp_of(name) is not none) {
    by_time = names.sorted_by(name => stamp_of(name) else panic("every name has one"))
    return Sequence { basis: :time, names: by_time, is_in_doubt }
  }

  if not differ_in_one_number(names) { return Sequence { basis: :listing, names, is_in_doubt } }
  Sequence { basis: :number, names: names.sorted_by(name => values_of(name)), is_in_doubt }
}

fn differ_in_one_number(names: [Text]) -> Bool {
  first = CutName(names.first() else return false)
  first_values = first.values()
  var differing = Set<Int>()
  for name in names {
    cut = CutName(name)
    if cut.gaps != first.gaps { return false }
    for at, value in cut.values() {
      if value != first_values[at] { differing.add(at) }
    }
  }

  differing.size == 1
}
