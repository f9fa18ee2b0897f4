import test_tabs { css, open_tab }
import ./app
import ./pages {
  capture_shots, enter, file_name, finish_run, gap_lines, named_pairs, open_project, word_pairs,
}

with test_tabs

test "each goal says what it would take, and the saving is against the listed order" {
  tab = open_project()
  tab.click("Plan")

  // Six shots show the 6 + 5 + 4 pairs, in 72 s to set up, 60 + 2 × 10 + 4 × 2 to switch, and 6
  // × 5.
  expect tab.texts(css(".cost"))[..2] == [
    "3 min 34 s 10 shots to take · 15 of 15 pairs",
    "3 min 10 s 6 shots to take · 15 of 15 pairs",
  ]

  // As listed, it takes 72 + 8 × 60 + 5 × 10 + 2 × 2 + 10 × 5 = 656 s, which is shown as 660.
  expect tab.texts(css(".saving p")) == [
    "In the order that you listed them, these shots would take 11 min. This route saves 7 min 26 s.",
  ]
}

test "a pair run shows every valid pair, even if she skips a shot" {
  tab = open_project()
  tab.click("Plan")
  tab.click("Every pair")
  tab.click("Start capturing")
  first = capture_shots(tab, 1)
  skipped = file_name(tab)
  tab.click("Skip")
  tab.click("Skip 1 shot")
  names = first + finish_run(tab)
  expect word_pairs(names).size == 15 and not word_pairs(names).has("help+arabic")
  expect names.size < 9 and not names.has(skipped) and gap_lines(tab).is_empty()

  tab.click("Go on to every combination")
  expect Set.of(names + finish_run(tab) + [skipped]).size == 10
  expect tab.has_text(css(".wrap p"), "You've captured 9 of 10 possible shots.")
}

test "a timed run names just the pairs that its files lack, before it starts and after" {
  tab = open_tab("/")
  tab.click("Plan")
  enter(tab, "Minutes", "6")
  expect tab.is_checked("A time limit")
  foretold = named_pairs(tab)
  tab.click("Start capturing")
  shown = word_pairs(finish_run(tab))
  expect named_pairs(tab) == foretold and not foretold.any(pair => shown.has(pair))
  expect Set.of(foretold).size + shown.size == 109
  expect tab.is_visible("This run leaves {foretold.size} valid pairs uncovered")

  tab.click("Another 6 min")
  expect 0 < named_pairs(tab).size < foretold.size
}

test "a limit that's too short for one shot says so, and offers a way on" {
  tab = open_project()
  tab.click("Plan")
  enter(tab, "Minutes", "1")
  expect tab.is_visible("This run has no shots to take.") and named_pairs(tab).size == 15
  tab.click("Capture")
  expect tab.is_visible("There's nothing to take")
  tab.click("Go on to every pair")
  expect tab.is_visible("Shot 1 of 6")
}

test "a skip doesn't give back the time that's been spent" {
  tab = open_project()
  tab.click("Plan")
  enter(tab, "Minutes", "2")
  tab.click("Capture")
  tab.click("Captured")
  tab.click("Skip")
  tab.click("Skip 1 shot")

  // The first shot took 77 of the 120 seconds, which leaves too few to change the language.
  expect finish_run(tab).all(name => name.ends_with("english.png"))
}

test "the grid has a square for each pair, in the state that it's in" {
  tab = open_project()
  tab.click("Captured")
  tab.click("Skip")
  tab.type("What to skip", "Everything left with Screen: Cart")
  tab.click("Skip 4 shots")
  tab.click("Plan")
  states = ["captured", "planned", "uncovered", "impossible"]
  expect states.map(state => tab.count(css(".grid .square-{state}"))) == [3, 8, 4, 1]

  // Arabic has the last row, which begins with the screens.
  arabic = ".band:nth-child(2) .line:last-child"
  expect tab.texts(css("{arabic} .name")) == ["Arabic"]
  expect tab.texts(css(".foot .name")) == ["Home", "Cart", "Help", "Light", "Dark"]
  expect [1, 2, 3].map(
    n => tab.attribute(css("{arabic} .block:nth-child(2) i:nth-child({n})"), "data-tip") else ""
  ) == ["Home with Arabic: planned", "Cart with Arabic: uncovered", "Help with Arabic: impossible"]
}

test "what a goal covers takes in what's already captured" {
  tab = open_project()
  _ = capture_shots(tab, 6)
  tab.click("Plan")

  // Only Arabic's four pairs are left, which two shots show, in 60 + 5 and then 10 + 2 + 5 seconds.
  expect tab.texts(css(".cost"))[1] == "1 min 22 s 2 shots to take · 15 of 15 pairs"
}

test "a pair run doesn't turn to other shots of an option that she has skipped" {
  tab = open_project()
  tab.click("Plan")
  tab.click("Every pair")
  tab.click("Capture")
  theme = if file_name(tab).contains("dark") { "Dark" } else { "Light" }
  tab.click("Skip")
  tab.type("What to skip", "Everything left with Theme: {theme}")
  tab.click("Skip 5 shots")
  expect not finish_run(tab).any(name => name.contains(theme.lower_ascii()))
  expect named_pairs(tab).size == 5
}

test "a limit that's long enough for every pair leaves none uncovered" {
  tab = open_tab("/")
  tab.click("Plan")
  expect tab.texts(css(".cost strong"))[1] == "16 min"
  enter(tab, "Minutes", "17")
  expect named_pairs(tab) == []
}
