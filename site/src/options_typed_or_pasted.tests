// A list of options means the same whether she types it or pastes it.
import random
import test_tabs { BrowserTab, css, wait }
import ./app
import ./example { ids_of }
import ./kit { Kit }
import ./pages { enter, open_project, open_shop, saved_project }
import ./project { Project }
import ./samples { grid_kit, with_usual }
import ./shots { Shot, required_shots }
import ./wording

with test_tabs

// Where she enters the list. In place of a chip, it's a correction.
type Place = new_setting | after_the_chips | in_place_of_a_chip

// What she does after the list. The drag puts the parts of a file name in another order.
type Ending = key(Text) | click(Text) | slow_click(Text) | tap(Text) | drag

data Trial { place: Place, text: Text, has_captured: Bool, ending: Ending, answer: Text }

// `undone` is the kit after one Undo.
data Outcome { asked: List<Text>, kit: Kit, ticks: Set<Shot>, undone: Kit }

// Adding On to Labels renames a captured shot, since Off is usual for both settings.
fn project_for(trial: Trial) -> Project {
  var kit = grid_kit(labels: ["Off", "Short", "Long"])
  kit.put_rule(ids_of(kit, ["On", "Short"]))
  var project = Project { kit, naming: with_usual(kit, ["Off"]) }
  if trial.has_captured { project.progress.mark_captured(required_shots(kit)) }
  project
}

fn end(tab: BrowserTab, ending: Ending) {
  match ending {
    :key(key) => tab.press(key)
    :click(target) => tab.click(target)
    :slow_click(target) => {
      tab.hover(target)
      tab.pointer_down()
      wait(2s)
      tab.pointer_up()
    }
    :tap(target) => tab.tap(target)
    :drag => tab.drag("Move Labels", css(".parts li:first-child"))
  }
}

fn outcome(trial: Trial, is_typed: Bool) -> Outcome {
  tab = open_project(project_for(trial))
  tab.click("Set up")
  if trial.place == :new_setting { tab.click("Add a setting") }
  if trial.place == :in_place_of_a_chip {
    tab.click("Short")
    tab.press("ctrl+a")
  }

  field = "Options of {if trial.place == :new_setting { "Unnamed setting" } else { "Labels" }}"
  if is_typed { tab.type(field, trial.text) } else { tab.paste(field, trial.text) }
  if is_typed or tab.count(css("dialog")) == 0 { end(tab, trial.ending) }
  wait(100ms)
  asked = tab.texts(css("dialog p"))

  // Keeping isn't offered if one of her files' names would go to another shot.
  if not asked.is_empty() {
    tab.click(if tab.is_visible(trial.answer) { trial.answer } else { "Take them again" })
  }

  left = saved_project(tab)
  if tab.is_visible("Done") { tab.click("Done") }
  if tab.is_enabled("Undo") { tab.click("Undo") }
  undone = saved_project(tab).kit
  tab.close()
  Outcome { asked, kit: left.kit, ticks: left.progress.captured(), undone }
}

fn expect_typing_to_match_pasting(trial: Trial) {
  (typed, pasted) = (outcome(trial, is_typed: true), outcome(trial, is_typed: false))
  expect (typed.asked, typed.kit, typed.ticks) == (pasted.asked, pasted.kit, pasted.ticks)
  corrects = trial.place == :in_place_of_a_chip and not trial.text.starts_with("Short")
  if trial.has_captured or corrects { expect typed.undone == pasted.undone }

  // A rule stays with an option that's still in the list.
  if trial.place != :in_place_of_a_chip or trial.text.contains("Short") {
    expect typed.kit.rules.map(rule => wording.rule(typed.kit, rule))
      == ["Never when Grid is On and Labels is Short."]
  }
}

test "typing a list of options gives the same question, kit and ticks as pasting it" {
  set_time_limit(240s)
  round = each(0..36)
  var dice = random.new(round), labels: List<Text> = ["Big", "Tiny", "On", "Short", "long"]
  dice.shuffle(edit labels)
  separator = [", ", ",", "; "][dice.below(3)]
  trial = Trial {
    place: Place.all[round % 3],
    text: labels[..2 + dice.below(2)].join(separator) + ["", separator][dice.below(2)],
    has_captured: round % 4 != 0,
    ending: :key(["enter", "tab"][dice.below(2)]),
    answer: ["Keep them", "Take them again", "Cancel"][dice.below(3)],
  }

  expect_typing_to_match_pasting(trial)
}

test "a list that she ends by the pointer is as if pasted, whatever follows its last comma" {
  set_time_limit(240s)
  endings: List<Ending> = [
    :click("Seconds to change Grid"), :click("Options of Grid"), :click("Capture"),
    :slow_click(css("h1")), :tap("Capture"), :drag,
  ]

  // The field reports no change for the last two.
  tails: List<Text> = ["On", "Short", "", "big"]
  (row, column) = (each(0..endings.size), each(0..tails.size))
  var dice = random.new(row * tails.size + column)
  expect_typing_to_match_pasting(Trial {
    place: Place.all[(row + column) % 3],
    text: "Big, {["", "Tiny, "][dice.below(2)]}{tails[column]}",
    has_captured: dice.below(4) != 0,
    ending: endings[row],
    answer: ["Keep them", "Take them again"][dice.below(2)],
  })
}

test "with nothing captured, a typed correction is as if pasted, with old labels in any place or case" {
  set_time_limit(240s)
  var labels: List<Text> = [each("Big", "Long", "SHORT"), each("Tiny", "long"), "On"]

  // The last place is for leaving it out.
  at = each(0..=4)
  if at <= labels.size { labels.insert(at, "Short") }
  expect_typing_to_match_pasting(Trial {
    place: :in_place_of_a_chip,
    text: labels.join(", "),
    has_captured: false,
    ending: if at % 2 == 0 { :key("enter") } else { :click(css("h1")) },
    answer: "",
  })
}

test "Enter ends a list, even after a comma or an option that's already there" {
  tab = open_shop()
  tab.click("Set up")
  enter(tab, "Options of Screen", each("Feed,", "Feed, ", "Feed, home", "Feed, Feed"))
  wait(100ms)
  expect tab.texts(css(".summary b")) == ["6 shots"]
}

test "with nothing captured, a comma adds an option at once" {
  tab = open_project()
  tab.click("Set up")
  tab.type("Options of Theme", "Sepia,")
  expect tab.texts(css(".summary b")) == ["15 shots"]
}

test "Enter still presses a chip's button" {
  tab = open_project()
  tab.click("Set up")
  tab.press_in("Remove: Dark", "enter")
  expect tab.texts(css(".summary b")) == ["5 shots"]
}
