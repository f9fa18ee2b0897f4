// What an edit does to the file names of the shots that she has captured.
import fields
import ./kit { Kit, Setting, without_empty_settings }
import ./names { Namer, Naming }
import ./shots { Shot, is_ruled_out }

// All that she can edit on the Set up screen.
pub data Design { kit: Kit, naming: Naming }

// A setting that has no options yet is in no shot, so her files still have the names that they had.
pub fn Design.namer(self) -> Namer { Namer(without_empty_settings(@kit), @naming) }

pub data Rename { key from: Text, to: Text }

pub Rename is fields.Fields

// `kit` is the edited one.
pub data Renaming { before: Namer, after: Namer, kit: Kit }

pub fn Renaming.new(before: Design, after: Design) -> Renaming {
  Renaming { before: before.namer(), after: after.namer(), kit: after.kit }
}

// What a shot becomes. It gains a new setting's first option, and can lose a setting that had just
// one. It's none if the kit didn't have the shot, or if it loses any other option.
pub fn Renaming.carried(self, shot: Shot) -> Shot? {
  claim if @before.has(shot) { result == shot or not @after.has(shot) } else { result is none }

  // It remains if each of its options does, or was the only one of a setting that has gone.
  claim if @before.has(shot) and @has_shots() and every at, was in @before.settings {
    (any setting in @kit.settings { setting.id == was.id and setting.has(shot[at]) })
      or (was.options.size == 1 and every setting in @kit.settings { setting.id != was.id })
  } {
    result is not none
  }

  claim if result is some(now) and not @after.has(shot) {
    now.size == @after.settings.size and every at, setting in @after.settings {
      if @before.settings.all(was => was.id != setting.id) {
        setting.options.first()?.id == now[at]
      } else {
        any from, was in @before.settings { was.id == setting.id and shot.get(from) == now[at] }
      }
    }
  }

  // The proofs about an edit need this to return.
  claim never panics

  if not @before.has(shot) { return none }
  if @after.has(shot) { return shot }
  if not @has_shots() { return none }
  for at, was in @before.settings {
    lasts = if @kit.position(was.id) is some(now) {
      @kit.settings[now].has(shot[at])
    } else {
      was.options.size == 1
    }

    if not lasts { return none }
  }

  @after.settings.map(setting => if @old_position(setting) is some(at) {
    shot[at]
  } else {
    setting.options[0].id
  })
}

// An old save may have a skip of a shot that the kit had already lost, which no edit changes.
pub fn Renaming.changes(self, shot: Shot) -> Bool { @before.has(shot) and @carried(shot) != shot }

fn Renaming.has_shots(self) -> Bool {
  not @after.settings.is_empty() and @after.settings.all(setting => not setting.options.is_empty())
}

fn Renaming.old_position(self, setting: Setting) -> Int? {
  @before.settings.find_where(was => was.id == setting.id)
}

pub spec fn are_carried(renaming: Renaming, shots: Set<Shot>, carried: Set<Shot>) -> Bool {
  every shot: Shot {
    carried.has(shot) == any was: Shot { shots.has(was) and renaming.carried(was) == shot }
  }
}

pub fn Renaming.all_carried(self, shots: Set<Shot>) -> Set<Shot> {
  claim are_carried(self, shots, result)

  Set.of(shots.filter_map(shot => @carried(shot)))
}

pub fn Renaming.rename(self, shot: Shot) -> Rename? {
  claim (result is none)
    == if @carried(shot) is some(now) { @before.name(shot) == @after.name(now) } else { true }

  to = @after.name(try @carried(shot))
  from = @before.name(shot)
  if from == to { none } else { Rename { from, to } }
}

// `clash` is one of her files whose name would go to another shot, so that she can't keep them.
// `added` is a setting that's getting its first option.
pub data Question { edited: Design, renames: List<Rename>, clash: Text?, added: Setting? }

// The captured shots include any that a rule now hides, since their ticks come back if it goes.
pub fn question(design: Design, edited: Design, captured: Set<Shot>) -> Question? {
  claim (result is none) == every shot in captured { Renaming(design, edited).rename(shot) is none }

  renaming = Renaming(design, edited)
  renames = captured.filter_map(shot => renaming.rename(shot))
  if renames.is_empty() { return none }

  kept = renaming.all_carried(captured)
  clash = renames.first_where(rename => {
    heir = renaming.after.shot_named(rename.from) else return false
    kept.has(heir) or not is_ruled_out(edited.kit, heir)
  })

  added: read Setting? =
    renaming.after.settings.first_where(setting => renaming.old_position(setting) is none)
  Question { edited, renames, clash: clash?.from, added }
}
