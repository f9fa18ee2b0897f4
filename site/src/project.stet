// Everything that's saved.
import json { Json }
import ./example { add, example_kit }
import ./kit { Kit, SettingId, is_relabeled }
import ./names { Naming }
import ./progress { Progress }
import ./renames { Design, Renaming }
import ./shots { Shot, is_required }
import ./switches { Setup, Switch, switches, withdrawn }

pub data Project is Json {
  kit: Kit,
  naming: Naming = Naming {},
  progress: Progress = Progress(),
  is_example: Bool = false,
}

pub fn example_project() -> Project {
  Project { kit: example_kit(), naming: Naming { prefix: "Aurora" }, is_example: true }
}

// This has two settings that nearly every kit does, to show how one is filled in.
pub fn blank_project() -> Project {
  var kit = Kit()
  add(edit kit, "Screen", 5, [])
  add(edit kit, "Theme", 15, ["Light", "Dark"])
  Project { kit }
}

// The same shots are ticked, skipped and to be retaken, toward the same goal.
spec fn has_same_marks(a: Progress, b: Progress) -> Bool {
  a.outset.goal == b.outset.goal and every shot: Shot {
    a.has_captured(shot) == b.has_captured(shot)
      and a.outset.skipped.has(shot) == b.outset.skipped.has(shot)
      and a.outset.retakes.has(shot) == b.outset.retakes.has(shot)
  }
}

// A project from a file may be days old, or from another computer, so its settings aren't trusted.
pub fn Project.reopened(self) -> Project {
  claim result.progress.setup.is_empty() and has_same_marks(result.progress, @progress)
  claim every shot: Shot { is_required(result.kit, shot) == is_required(@kit, shot) }
  claim result.naming == @naming

  var project = Project { ..self, is_example: false }
  project.kit.mend()
  project.progress.forget_settings()
  project
}

// What Undo makes of this earlier version, when `current` is the one that she has.
pub fn Project.restored(self, current: Project) -> Project {
  claim result.kit == @kit and result.naming == @naming
  claim has_same_marks(result.progress, @progress)

  // Her device hasn't gone back, so nothing is believed of it that wasn't a moment ago.
  claim every id, option in result.progress.setup { current.progress.setup.get(id) == option }

  // Undo doesn't know whether she really made the undone step's switches.
  var project = copy self
  project.progress.doubt(current.progress.setup)
  project
}

// Just the settings that she was told to switch have become unknown.
spec fn is_abandoned(before: Setup, told: [Switch], after: Setup) -> Bool {
  every id: SettingId {
    after.get(id) == if told.any(switch => switch.setting == id) { none } else { before.get(id) }
  }
}

// She has left a shot without being asked which of its switches she'd made, so any of them may be
// made. The route is left as it is, since she most likely hadn't begun.
pub fn Project.abandon(edit self, told: [Switch]) {
  claim is_abandoned((old @progress).setup, told, @progress.setup)
  claim has_same_marks(@progress, old @progress) and @kit == old @kit and @naming == old @naming

  var untouched = copy @progress.setup
  untouched.retain((id, _) => told.all(switch => switch.setting != id))
  @progress.doubt(untouched)
}

// Whichever of the switches in `told` she has made, no setting is wrong for the shot that's up now
// unless its instructions put that right.
pub proof fn no_switch_is_forgotten(
  project: Project,
  told: [Switch],
  shot: Shot,
  device: Setup,
  doubted: Setup,
) {
  require shot.size == project.kit.settings.size
  require every id, option in project.progress.setup {
    device.get(id) == option
      or any switch in told { switch.setting == id and device.get(id) == switch.to }
  }

  claim if switches(project.kit, project.progress.setup, shot) returns now_told
      and withdrawn(told, now_told) returns gone
      and is_abandoned(project.progress.setup, gone, doubted)
      and switches(project.kit, doubted, shot) returns given {
    every at, setting in project.kit.settings {
      device.get(setting.id) == shot[at]
        or any switch in given { switch.setting == setting.id and switch.to == shot[at] }
    }
  }
}

// A new label may stand for something else, which her device isn't on. So a setting becomes unknown
// if it was on such an option, or she was told to switch it to one.
fn Project.doubt_relabeled(edit self, before: Kit, told: [Switch]) {
  claim every id, option in (old @progress).setup {
    spec is_doubtful = is_relabeled(before, @kit, option) or any switch in told {
      switch.setting == id and is_relabeled(before, @kit, switch.to)
    }

    @progress.setup.has(id) == not is_doubtful
  }

  claim every id, option in @progress.setup { (old @progress).setup.get(id) == option }
  claim has_same_marks(@progress, old @progress) and @kit == old @kit and @naming == old @naming

  var same = copy @progress.setup
  same.retain((_, option) => not is_relabeled(before, @kit, option))
  @progress.doubt(same)
  @abandon(told.filter(switch => is_relabeled(before, @kit, switch.to)))
}

pub fn Project.design(self) -> Design { Design { kit: @kit, naming: @naming } }

// Unless she keeps them, a tick doesn't outlast its file name, or a skip its combination.
fn Project.take_again(edit self, renaming: Renaming) {
  spec was = old @progress
  claim every shot: Shot {
    spec is_wanted = (was.has_captured(shot) and renaming.rename(shot) is not none)
      or (was.has_skipped(shot) and renaming.changes(shot))
    @progress.has_captured(shot) == (was.has_captured(shot) and not is_wanted)
      and @progress.outset.skipped.has(shot) == (was.outset.skipped.has(shot) and not is_wanted)
  }

  claim every shot: Shot {
    if @progress.has_captured(shot) and renaming.carried(shot) is some(now) {
      renaming.before.name(shot) == renaming.after.name(now)
    }
  }

  claim every shot in was.outset.retakes { @progress.outset.retakes.has(shot) }
  claim identical(@progress.setup, was.setup) and @progress.outset.goal == was.outset.goal
  claim if every shot: Shot {
    (not was.has_captured(shot) or renaming.rename(shot) is none) and not renaming.changes(shot)
  } {
    identical(@progress, was)
  }

  renamed = @progress.captured().keys().filter(shot => renaming.rename(shot) is not none)
  changed = @progress.outset.skipped.keys()
    .filter(shot => @progress.has_skipped(shot) and renaming.changes(shot))
  wanted = renamed + changed
  prove every shot: Shot {
    wanted.has(shot)
      == ((was.has_captured(shot) and renaming.rename(shot) is not none)
        or (was.has_skipped(shot) and renaming.changes(shot)))
  }

  prove wanted.is_empty() or wanted.has(wanted[0])
  if not wanted.is_empty() { @progress.put_back(wanted) }
}

// Makes an edit while she's being given `told`. If she `keeps` her shots, she has said that only
// their names have changed.
pub fn Project.revise(edit self, edited: Design, told: [Switch], keeps: Bool) {
  claim @kit == edited.kit and @naming == edited.naming
  claim every id, option in @progress.setup { (old @progress).setup.get(id) == option }

  // A setting stays known if its option is still there, and still means what it did.
  claim every setting in @kit.settings {
    if (old @progress).setup.get(setting.id) is some(option)
        and setting.has(option)
        and (keeps or not is_relabeled(old @kit, @kit, option))
        and (keeps or every switch in told {
          switch.setting != setting.id or not is_relabeled(old @kit, @kit, switch.to)
        }) {
      @progress.setup.get(setting.id) == option
    }
  }

  // Unless she keeps them, each ticked shot has a name under which she has saved a file.
  spec names = Renaming((old self).design(), edited)
  claim every shot: Shot {
    if not keeps and names.after.has(shot) and @progress.has_captured(shot) {
      any was: Shot {
        (old @progress).has_captured(was)
          and names.carried(was) == shot
          and names.before.name(was) == names.after.name(shot)
      }
    }
  }

  // A tick is carried over if she keeps it or its name is the same, and so is a skip if she keeps
  // it or its shot is the same.
  claim every was: Shot {
    if names.carried(was) is some(shot) {
      spec is_kept = keeps or names.rename(was) is none
      (if is_kept and (old @progress).has_captured(was) { @progress.has_captured(shot) })
        and if (keeps or was == shot) and (old @progress).has_skipped(was) {
          @progress.outset.skipped.has(shot)
        }
    }
  }

  // No mark comes from nowhere.
  claim every shot: Shot {
    if names.after.has(shot) {
      (if @progress.has_captured(shot) {
        any was: Shot {
          (old @progress).has_captured(was) and names.carried(was) == shot
        }
      })
        and if @progress.outset.skipped.has(shot) {
          any was: Shot {
            (old @progress).outset.skipped.has(was) and names.carried(was) == shot
          }
        }
    }
  }

  claim every was in (old @progress).outset.retakes {
    if names.carried(was) is some(shot) { @progress.outset.retakes.has(shot) }
  }

  claim @progress.outset.goal == (old @progress).outset.goal

  // An edit of just the names, such as a usual option, leaves her whole run as it was, unless she
  // chooses to take some shots again.
  claim if edited.kit == old @kit
      and (keeps or every shot: Shot {
        if (old @progress).has_captured(shot) { names.rename(shot) is none }
      }) {
    identical(@progress, old @progress)
  }

  before = @design()
  renaming = Renaming(before, edited)
  prove identical(renaming, names)

  // If the kit is the same, each shot becomes itself, so there's nothing to carry.
  prove if edited == before { identical(renaming.before, renaming.after) }
  prove if edited.kit == before.kit {
    every shot: Shot { renaming.before.has(shot) == renaming.after.has(shot) }
  }

  prove if edited.kit == before.kit {
    every shot: Shot {
      renaming.carried(shot) == if renaming.after.has(shot) { some(shot) } else { none }
    }
  }

  if edited == before { return }
  if not keeps { @take_again(renaming) }
  prove identical(@progress.setup, (old @progress).setup)

  (@kit, @naming, @is_example) = (edited.kit, edited.naming, false)
  if @kit == before.kit { return }
  @progress.carry(renaming)
  @progress.follow(@kit)
  prove every setting in @kit.settings {
    if (old @progress).setup.get(setting.id) is some(option) and setting.has(option) {
      @progress.setup.get(setting.id) == option
    }
  }

  if not keeps { @doubt_relabeled(before.kit, told) }
}
