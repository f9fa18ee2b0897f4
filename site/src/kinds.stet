// What a file in her folder is.
import ./shots { Shot }

// A file's kind is settled in three steps, each of which starts from the one before.
pub type Kind =
  // `guess` goes by the name alone. An `unclear` one is made of the kit's words, so no tool gave
  // it, but it spells no single shot.
  | unknown
  | unclear
  | misnamed(Shot)
  // `audit` finds that a misnamed file's shot is ruled out, or has a file already.
  | impossible(Shot)
  | second_copy(Shot)
  // `sort_out` minds the kit's format. An unknown file that has it is a picture, and a misnamed one
  // that lacks it can't be renamed. It also lists the files whose names are right.
  | picture
  | in_other_format(Shot)
  | well_named(Shot)

pub fn Kind.shot(self) -> Shot? {
  match self {
    :unknown | :unclear | :picture => none
    :misnamed(shot) | :impossible(shot) | :second_copy(shot) => shot
    :in_other_format(shot) | :well_named(shot) => shot
  }
}

pub data Listed { key name: Text, kind: Kind }

pub fn Listed.shot(self) -> Shot? { @kind.shot() }
