// Everything that's saved.
import json { Json }
import ./example { example_kit }
import ./kit { Kit }
import ./names { Naming }
import ./progress { Progress }

pub data Project is Json {
  kit: Kit,
  naming: Naming = Naming {},
  progress: Progress = Progress(),
  is_example: Bool = false,
}

pub fn example_project() -> Project {
  Project { kit: example_kit(), naming: Naming { prefix: "Aurora" }, is_example: true }
}

pub fn Project.edit_kit(edit self, make_change: fn(edit Kit)) {
  before = copy @kit
  make_change(edit @kit)
  if @kit == before { return }
  @progress.follow(@kit)
  @is_example = false
}
