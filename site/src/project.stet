// Everything that's saved.
import json { Json }
import ./example { add, example_kit }
import ./kit { Kit }
import ./names { Naming }
import ./progress { Progress }

pub data Project is Json {
  kit: Kit,
  naming: Naming = Naming {},
  progress: Progress = Progress(),
  is_example: Bool = false,
}

pub fn example_project() -> Project {
  Project { kit: example_kit(), naming: Naming { prefix: "Aurora" }, is_example: true }
}

// This has two settings that nearly every kit does, to show how one is filled in.
pub fn blank_project() -> Project {
  var kit = Kit()
  add(edit kit, "Screen", 5, [])
  add(edit kit, "Theme", 15, ["Light", "Dark"])
  Project { kit }
}

// A project from a file may be days old, or from another computer, so its settings aren't trusted.
pub fn Project.reopened(self) -> Project {
  var project = Project { ..self, is_example: false }
  project.kit.mend()
  project.progress.forget_settings()
  project
}

pub fn Project.edit_kit(edit self, make_change: fn(edit Kit)) {
  before = copy @kit
  make_change(edit @kit)
  if @kit == before { return }
  @progress.follow(@kit)
  @is_example = false
}
