// She works from the page's words alone, on a simulated device. This tests what the buttons pass
// on.
import random
import test_tabs { BrowserTab, css }
import ./app
import ./pages { enter, file_name, instructions, named_pairs, open_project, word_pairs }
import ./samples { Pick }

with test_tabs

const settings: List<(Text, List<Text>)> = [
  ("Screen", ["Home", "Cart", "Help"]),
  ("Theme", ["Light", "Dark"]),
  ("Language", ["English", "Arabic"]),
]

type Device = Map<Text, Text>

// The ways to get another shot that ask her nothing, and are there beside the instructions.
type Way = undo | bring_back | untick

// `made` has a bit for each instruction.
type Step =
  | capture
  | skip(made: Pick)
  | skip_option(setting: Pick, made: Pick)
  | bring_back
  | retake
  | correct(setting: Pick, option: Pick)
  | choose(Pick)
  | add_or_remove(setting: Pick, option: Pick)
  | undo
  | abandon(made: Pick, way: Way)

// A session takes seconds, so these are a few fixed ones. project.tests has many more, with no
// page.
test "after any steps, the instructions suit her device and the gaps are her run's" {
  set_time_limit(240s)
  var dice = random.new(each(0..16))
  follow(List.filled_by(14, _ => {
    (a, b) = (dice.below(16), dice.below(16))
    steps: List<Step> = [
      :capture, :capture, :skip(a), :skip_option(a, b), :bring_back, :retake, :correct(a, b),
      :choose(a), :add_or_remove(a, b), :undo, :undo, :abandon(a, Way.all[b % Way.all.size]),
    ]
    steps[dice.below(steps.size)]
  }))
}

test "each step can follow a skip, and be undone" {
  set_time_limit(240s)
  step = each(
    Step.capture,
    Step.skip(1),
    Step.skip_option(2, 0),
    Step.bring_back,
    Step.retake,
    Step.correct(2, 1),
    Step.choose(1),
    Step.choose(2),
    Step.add_or_remove(0, 1),
  )
  follow([Step.capture, :skip_option(1, 0), step, :capture, :undo, :undo, :skip(1), step])
}

test "she can make the switches and then abandon the shot, whatever brought it up" {
  set_time_limit(240s)
  step = each(Step.capture, Step.skip(0), Step.skip_option(1, 0), Step.choose(1), Step.undo)
  follow([Step.capture, :skip(0), :capture, step, :abandon(15, each(Way.all))])
}

fn follow(steps: [Step]) {
  tab = open_project()
  var device = Device()
  for step in steps {
    perform(tab, edit device, step)
    _ = told(tab, device)
  }

  tab.click("Plan")
  foretold = named_pairs(tab)
  possible = tab.texts(css("tbody .file"))
  var files = files_that_are(tab, "Captured")
  skipped = files_that_are(tab, "Skipped")
  tab.click("Capture")
  while has_shot(tab) {
    expect not files.has(file_name(tab)) and not skipped.has(file_name(tab))
    files.push(file_name(tab))
    perform(tab, edit device, :capture)
  }

  shown = word_pairs(files)
  expect foretold.sorted()
    == word_pairs(possible).keys().filter(pair => not shown.has(pair)).sorted()
  expect named_pairs(tab) == foretold
  tab.close()
}

fn has_shot(tab: BrowserTab) -> Bool { not file_name(tab).is_empty() }

fn files_that_are(tab: BrowserTab, status: Str) -> List<Text> {
  (names, statuses) = (tab.texts(css("tbody .file")), tab.texts(css("tbody .badge")))
  List.filled_by(names.size, at => at).filter(at => statuses[at] == status).map(at => names[at])
}

// Each setting that she's told to change, and to what. Where it says what's on now, that's true.
fn told(tab: BrowserTab, device: Device) -> List<(Text, Text)> {
  instructions(tab).map(line => {
    words = line.words().map(word => Text(word))
    if words[0] == "Switch" { expect device.get(words[1]) == words[3] }
    (words[1], words[words.size - 1])
  })
}

fn perform(tab: BrowserTab, edit device: Device, step: Step) {
  match step {
    :capture if has_shot(tab) => {
      for (setting, option) in told(tab, device) { device[setting] = option }
      showing = settings.map(((name, _)) => device.get(name) else "anything")
      expect file_name(tab) == "shop_{showing.join("_").lower_ascii()}.png"
      tab.click("Captured")
    }
    :skip(made) if has_shot(tab) => skip(tab, edit device, made, none)
    :skip_option(at, made) if has_shot(tab) => skip(tab, edit device, made, at % settings.size)
    :bring_back => for label in tab.texts(css(".viewfinder .ghost")) { tab.click(label) }
    :retake => {
      tab.click("Plan")
      if files_that_are(tab, "Captured").first() is some(name) { tab.click("Retake {name}") }
    }
    :correct(at, pick) => {
      name = settings[at % settings.size].0
      listed = tab.texts(css("select[aria-label='{name} now'] option"))[1..].list()
      device[name] = listed[pick % listed.size]
      tab.type("{name} now", device[name])
    }
    :choose(pick) => {
      tab.click("Plan")
      if pick % 3 == 2 {
        enter(tab, "Minutes", "2")
      } else {
        tab.click(if pick % 3 == 1 { "Every pair" } else { "Every combination" })
      }
    }
    :add_or_remove(at, pick) => {
      // Each setting keeps its first option, so there's always a possible shot.
      (name, options) = settings[at % settings.size]
      option = options[1 + pick % (options.size - 1)]
      tab.click("Set up")
      if tab.is_visible("Remove: {option}") {
        tab.click("Remove: {option}")
      } else {
        enter(tab, "Options of {name}", option)
      }
    }
    :undo if not tab.is_disabled("Undo") => tab.click("Undo")
    :abandon(made, way) => abandon(tab, edit device, made, way)
    else => {}
  }

  tab.click("Capture")
}

fn abandon(tab: BrowserTab, edit device: Device, made: Int, way: Way) {
  buttons: List<Text> = match way {
    :undo => if tab.is_disabled("Undo") { [] } else { ["Undo"] }
    :bring_back => tab.texts(css(".viewfinder .ghost"))
    :untick => ["Kit", "Untick every shot", "Untick them"]
  }

  if buttons.is_empty() { return }
  for at, (setting, option) in told(tab, device) {
    if (made >> at) % 2 == 1 { device[setting] = option }
  }

  for label in buttons { tab.click(label) }
}

fn skip(tab: BrowserTab, edit device: Device, made: Int, whole: Int?) {
  switches = told(tab, device)
  tab.click("Skip")
  for at, (setting, option) in switches {
    if (made >> at) % 2 == 0 { continue }
    device[setting] = option
    tab.click("{setting} is now {option}")
  }

  if whole is some(at) {
    tab.type("What to skip", tab.texts(css("dialog option"))[at + 1])
  }

  tab.click(css("dialog .primary"))
}
