// She works from the page's words alone, on a simulated device. This tests what the buttons pass
// on.
import random
import test_tabs { BrowserTab, css, role }
import ./app
import ./pages {
  enter, file_name, files_that_are, instructions, list_files, named_pairs, open_project, relabel,
  word_pairs,
}
import ./samples { Pick }

with test_tabs

const settings: List<(Text, List<Text>)> = [
  ("Screen", ["Home", "Cart", "Help"]),
  ("Theme", ["Light", "Dark"]),
  ("Language", ["English", "Arabic"]),
]

type Device = Map<Text, Text>

// The ways to get another shot that ask her nothing, and are there beside the instructions.
type Way = undo | bring_back | untick

// `made` has a bit for each instruction.
type Step =
  | capture
  | skip(made: Pick)
  | skip_option(setting: Pick, made: Pick)
  | bring_back
  | retake
  | correct(setting: Pick, option: Pick)
  | choose(Pick)
  | add_or_remove(setting: Pick, option: Pick)
  | replace(setting: Pick, option: Pick)
  | slow_down(setting: Pick)
  | ban_shot
  | add_and_remove_setting
  | bring_back_one
  | tick_off
  | lose_files
  | undo
  | abandon(made: Pick, way: Way)
  | interrupt(made: Pick, step: Step)

// A session takes seconds, so these are a few fixed ones. project.tests has many more, with no
// page.
test "after any steps, the instructions suit her device and the gaps are her run's" {
  set_time_limit(240s)
  var dice = random.new(each(0..16))
  follow(List.filled_by(18, _ => {
    (a, b) = (dice.below(16), dice.below(16))
    steps: List<Step> = [
      :capture, :capture, :skip(a), :skip_option(a, b), :bring_back, :retake, :correct(a, b),
      :choose(a), :add_or_remove(a, b), :undo, :undo, :abandon(a, Way.all[b % Way.all.size]),
    ]
    others = interruptions(a, b)
    if dice.below(4) == 0 {
      return Step.interrupt(dice.below(16), others[dice.below(others.size)])
    }

    steps[dice.below(steps.size)]
  }))
}

test "each step can follow a skip, and be undone" {
  set_time_limit(240s)
  step = each(
    Step.capture,
    Step.skip(1),
    Step.skip_option(2, 0),
    Step.bring_back,
    Step.retake,
    Step.correct(2, 1),
    Step.choose(1),
    Step.choose(2),
    Step.add_or_remove(0, 1),
  )
  follow([Step.capture, :skip_option(1, 0), step, :capture, :undo, :undo, :skip(1), step])
}

test "she can make the switches and then abandon the shot, whatever brought it up" {
  set_time_limit(240s)
  step = each(Step.capture, Step.skip(0), Step.skip_option(1, 0), Step.choose(1), Step.undo)
  follow([Step.capture, :skip(0), :capture, step, :abandon(15, each(Way.all))])
}

test "she can make the switches and then do anything else" {
  set_time_limit(240s)

  // She's told to switch the screen, the theme or the language.
  start = [Step.skip(0)].list() + List.filled(each(1, 3, 5), Step.capture)
  step =
    each(interruptions(0, 0) + [Step.correct(1, 0), :replace(1, 1), :replace(2, 1), :choose(2)])
  follow(start + [Step.interrupt(15, step), :skip(0)])
}

test "she can make the switches and then use the folder check's buttons" {
  set_time_limit(240s)
  follow(List.filled(6, Step.capture) + [Step.interrupt(15, :lose_files)])
  follow([Step.capture, :interrupt(15, :tick_off)])
}

// The folder check needs Chromium, so its steps have a test of their own.
fn interruptions(a: Pick, b: Pick) -> List<Step> {
  [
    :retake, :bring_back_one, :correct(a, b), :choose((a + 1) % 3), :add_or_remove(a, b),
    :replace(a, b), :slow_down(a), :ban_shot, :add_and_remove_setting,
  ]
}

fn follow(steps: [Step]) {
  tab = open_project()
  var device = Device()
  for step in steps {
    perform(tab, edit device, step)
    _ = told(tab, device)
  }

  tab.click("Plan")
  foretold = named_pairs(tab)
  possible = tab.texts(css("tbody .file"))
  var files = files_that_are(tab, "Captured")
  skipped = files_that_are(tab, "Skipped")
  tab.click("Capture")
  while has_shot(tab) {
    expect not files.has(file_name(tab)) and not skipped.has(file_name(tab))
    files.push(file_name(tab))
    perform(tab, edit device, :capture)
  }

  shown = word_pairs(files)
  expect foretold.sorted()
    == word_pairs(possible).keys().filter(pair => not shown.has(pair)).sorted()
  expect named_pairs(tab) == foretold
  tab.close()
}

fn has_shot(tab: BrowserTab) -> Bool { not file_name(tab).is_empty() }

fn options_of(tab: BrowserTab, setting: Str) -> List<Text> {
  tab.texts(css("select[aria-label='{setting} now'] option"))[1..].list()
}

// Each setting that she's told to change, and to what. Where it says what's on now, that's true.
fn told(tab: BrowserTab, device: Device) -> List<(Text, Text)> {
  instructions(tab).map(line => {
    words = line.words().map(word => Text(word))
    if words[0] == "Switch" { expect device.get(words[1]) == words[3] }
    (words[1], words[words.size - 1])
  })
}

fn perform(tab: BrowserTab, edit device: Device, step: Step) {
  match step {
    :capture if has_shot(tab) => {
      for (setting, option) in told(tab, device) { device[setting] = option }
      showing = settings.map(((name, _)) => device.get(name) else "anything")
      expect file_name(tab) == "shop_{showing.join("_").lower_ascii()}.png"
      tab.click("Captured")
    }
    :skip(made) if has_shot(tab) => skip(tab, edit device, made, none)
    :skip_option(at, made) if has_shot(tab) => skip(tab, edit device, made, at % settings.size)
    :bring_back => for label in tab.texts(css(".viewfinder .ghost")) { tab.click(label) }
    :retake => {
      tab.click("Plan")
      if files_that_are(tab, "Captured").first() is some(name) { tab.click("Retake {name}") }
    }
    :correct(at, pick) => {
      name = settings[at % settings.size].0
      listed = options_of(tab, name)
      device[name] = listed[pick % listed.size]
      tab.type("{name} now", device[name])
    }
    :choose(pick) => {
      tab.click("Plan")
      if pick % 3 == 2 {
        enter(tab, "Minutes", "2")
      } else {
        tab.click(if pick % 3 == 1 { "Every pair" } else { "Every combination" })
      }
    }
    :add_or_remove(at, pick) => {
      // Each setting keeps its first option, so there's always a possible shot.
      (name, options) = settings[at % settings.size]
      option = options[1 + pick % (options.size - 1)]
      tab.click("Set up")
      if tab.is_visible("Remove: {option}") {
        tab.click("Remove: {option}")
      } else {
        enter(tab, "Options of {name}", option)
      }
    }
    :replace(at, pick) => {
      name = settings[at % settings.size].0
      listed = options_of(tab, name)
      relabel(tab, name, listed[pick % listed.size], "{listed[pick % listed.size]}2")
      if tab.is_visible("Take them again") { tab.click("Take them again") }
    }
    :slow_down(at) => {
      tab.click("Set up")
      enter(tab, "Seconds to change {settings[at % settings.size].0}", "200")
    }
    :ban_shot if has_shot(tab) => ban_shot(tab)
    :add_and_remove_setting => for label in ["Set up", "Add a setting", "Remove Unnamed setting"] {
      tab.click(label)
    }
    :bring_back_one => {
      tab.click("Plan")
      if files_that_are(tab, "Skipped").first() is some(name) { tab.click("Bring back {name}") }
    }
    :tick_off => {
      list_files(tab, [file_name(tab)])
      tab.click("Tick them off")
    }
    :lose_files => {
      list_files(tab, ["other.png"])
      tab.click("Take them again")
    }
    :undo if not tab.is_disabled("Undo") => tab.click("Undo")
    :abandon(made, way) => abandon(tab, edit device, made, way)
    :interrupt(made, other) => interrupt(tab, edit device, made, other)
    else => {}
  }

  tab.click("Capture")

  // Adding a setting and removing it takes two presses to undo.
  if tab.is_visible("Give the new setting at least one option.") { tab.click("Undo") }
}

fn ban_shot(tab: BrowserTab) {
  words = file_name(tab).replace(".png", "").split('_').map(word => Text(word))
  labels = settings.flat_map(((name, _)) => options_of(tab, name))
  tab.click("Set up")
  tab.click("Add a rule")
  for label in labels.filter(it => words.has(it.lower_ascii())) {
    tab.click(role(:checkbox, label))
  }

  tab.click("Save the rule")
}

// If she's still told to make a switch that she has made, she takes it back, so that its "from" is
// true again. A later step may make it once more.
fn interrupt(tab: BrowserTab, edit device: Device, made: Int, step: Step) {
  before = copy device
  make(tab, edit device, made)
  perform(tab, edit device, step)
  for setting, was in before {
    if instructions(tab).has("Switch {setting} from {was} to {device[setting]}") {
      device[setting] = was
    }
  }
}

fn make(tab: BrowserTab, edit device: Device, made: Int) {
  for at, (setting, option) in told(tab, device) {
    if (made >> at) % 2 == 1 { device[setting] = option }
  }
}

fn abandon(tab: BrowserTab, edit device: Device, made: Int, way: Way) {
  buttons: List<Text> = match way {
    :undo => if tab.is_disabled("Undo") { [] } else { ["Undo"] }
    :bring_back => tab.texts(css(".viewfinder .ghost"))
    :untick => ["Kit", "Untick every shot", "Untick them"]
  }

  if buttons.is_empty() { return }
  make(tab, edit device, made)
  for label in buttons { tab.click(label) }
}

fn skip(tab: BrowserTab, edit device: Device, made: Int, whole: Int?) {
  switches = told(tab, device)
  tab.click("Skip")
  for at, (setting, option) in switches {
    if (made >> at) % 2 == 0 { continue }
    device[setting] = option
    tab.click("{setting} is now {option}")
  }

  if whole is some(at) {
    tab.type("What to skip", tab.texts(css("dialog option"))[at + 1])
  }

  tab.click(css("dialog .primary"))
}
