import ./example { example_kit, ids_of }
import ./samples { Pick, Sample }

type Step =
  | capture
  | skip(made: Pick)
  | put_back(Pick)
  | correct(setting: Pick, option: Pick)
  | choose(Pick)

fn queue_of(checklist: Checklist, progress: Progress) -> List<Shot> {
  progress.queue(plan(checklist, progress.outset))
}

// `real` is her device, which only changes when she changes it. She does just what she's told.
test "whatever happens, following the instructions sets up the shot" (
  sample: Sample,
  steps: List<Step>,
) {
  checklist = Checklist(sample.kit()) catch _ { return }
  kit = checklist.kit
  var progress = Progress(), files = List<Shot>()
  var real = Map.of(kit.settings, setting => (setting.id, setting.options[0].id))
  for step in steps {
    shot = queue_of(checklist, progress).first() else break
    told = switches(kit, progress.setup, shot)
    for switch in told {
      expect switch.from is none or switch.from == real[switch.setting]
    }

    match step {
      :capture => {
        for switch in told { real[switch.setting] = switch.to }
        expect real.values() == shot and not files.has(shot)
        files.push(shot)
        progress.capture(kit, shot)
      }
      :skip(count) => {
        made = told.last_items(count % 4)
        for switch in made { real[switch.setting] = switch.to }
        progress.skip([shot], made)
      }
      :put_back(pick) => {
        wanted = checklist.shots[pick % checklist.shots.size]
        files.retain(file => file != wanted)
        progress.put_back([wanted])
      }
      :correct(at, index) => {
        setting = kit.settings[at % kit.settings.size]
        real[setting.id] = setting.options[index % setting.options.size].id
        progress.correct(setting.id, real[setting.id])
      }
      :choose(pick) =>
        progress.choose_goal([Goal.everything, :every_pair, :time_limit(pick + 1)][pick % 3])
    }

    expect progress.captured().keys() == files
  }
}

test "taking a shot leaves the rest of the route as it was" {
  checklist = Checklist(example_kit())
  var progress = Progress()
  progress.choose_goal(:every_pair)
  route = queue_of(checklist, progress)
  for shot in route[..3] { progress.capture(checklist.kit, shot) }
  expect queue_of(checklist, progress) == route[3..]
}

test "after a skip, the route stays with the slow setting that she has just changed" {
  checklist = Checklist(example_kit())
  kit = checklist.kit
  var progress = Progress()
  progress.capture(kit, ids_of(kit, ["Home", "Filled", "Light", "Phone", "English"]))
  shot = ids_of(kit, ["Home", "Filled", "Dark", "Phone", "Arabic"])
  progress.skip([shot], switches(kit, progress.setup, shot)[..1])
  expect queue_of(checklist, progress)[0]
    == ids_of(kit, ["Home", "Filled", "Light", "Phone", "Arabic"])
  expect progress.seconds_spent == (4 + 10 + 15 + 40 + 90 + 8) + 90
}

test "a change to the kit only makes her unsure of a setting whose option has gone" {
  var kit = example_kit(), progress = Progress()
  progress.capture(kit, ids_of(kit, ["Home", "Filled", "Light", "Phone", "English"]))
  kit.set_options(kit.settings[2].id, ["Dark"])
  kit.remove_setting(kit.settings[0].id)
  progress.follow(kit)
  expect progress.setup.values() == ids_of(kit, ["Filled", "Phone", "English"])
}
