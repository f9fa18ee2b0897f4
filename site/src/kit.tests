import json
import ./example { add, example_kit, ids_of }

fn words_of(kit: Kit, at: Int) -> List<Text> { kit.settings[at].options.map(option => option.word) }

test "a correction keeps the option's id and its rules, and respells its word" {
  var kit = example_kit()
  (was, rules) = (ids_of(kit, ["Empty"]), copy kit.rules)
  kit.set_options(kit.settings[1].id, ["Filled", "No data", "Error"])
  expect ids_of(kit, ["No data"]) == was and kit.rules == rules
  expect words_of(kit, 1) == ["filled", "no-data", "error"]
}

test "if an option is corrected to a list, the first is its correction and the rest are new" {
  var kit = example_kit()
  (was, rules) = (ids_of(kit, ["Empty"]), copy kit.rules)
  kit.set_options(kit.settings[1].id, ["Filled", "No data", "Offline", "Error"])
  expect ids_of(kit, ["No data"]) == was and kit.rules == rules
  expect words_of(kit, 1) == ["filled", "no-data", "error", "offline"]
}

test "an option isn't listed twice, and labels that are spelled alike get their own words" {
  var kit = Kit()
  add(edit kit, "Code", 1, ["C++", "C#", "c++", "C"])
  expect words_of(kit, 0) == ["c", "c-2", "c-3"]
}

test "removing an option narrows a rule, and never widens one" {
  var kit = example_kit()
  kit.set_options(kit.settings[0].id, ["Sign in", "Home", "Checkout"])
  expect kit.rules[0].conditions == [ids_of(kit, ["Sign in"]), ids_of(kit, ["Empty"])]

  kit.set_options(kit.settings[1].id, ["Filled", "Error"])
  expect kit.rules == [rule_of(kit, ids_of(kit, ["Checkout", "Tablet", "Arabic"]))]

  kit.remove_setting(kit.settings[4].id)
  expect kit.rules.is_empty()
}

test "a rule is changed in its place, and is never empty or there twice" {
  var kit = example_kit()
  (first, second) = (copy kit.rules[0], copy kit.rules[1])
  kit.put_rule([])
  kit.put_rule(first.conditions.flatten())
  kit.put_rule(first.conditions.flatten(), replaced: first)
  expect kit.rules == [first, second]

  dark = ids_of(kit, ["Dark"])
  kit.put_rule(dark, replaced: first)
  expect kit.rules == [Rule { conditions: [dark] }, second]

  kit.put_rule(dark, replaced: second)
  expect kit.rules == [Rule { conditions: [dark] }]
}

test "two rules that have become the same are changed as one" {
  var kit = example_kit()
  kit.put_rule(ids_of(kit, ["Sign in", "Empty"]))
  kit.set_options(kit.settings[0].id, ["Sign in", "Checkout"])
  (twin, other) = (copy kit.rules[0], copy kit.rules[1])
  expect kit.rules == [twin, other, twin]

  dark = ids_of(kit, ["Dark"])
  kit.put_rule(dark, replaced: twin)
  expect kit.rules == [Rule { conditions: [dark] }, other]
}

test "a file's rule about an option that it lacks doesn't attach to one that's added" {
  saved = json.encode(example_kit()).replace(`"rules":[`, `"rules":[{"conditions":[[23]]},`)
  var kit = json.decode<Kit>(saved)
  kit.mend()
  kit.set_options(kit.settings[2].id, ["Light", "Dark", "Sepia"])
  expect ids_of(kit, ["Sepia"]) == [23] and kit.rules == example_kit().rules
}

test "a saved kit in which two options share a word can't be read" {
  saved = json.encode(example_kit())
  expect json.try_decode<Kit>(saved) == example_kit()
  expect json.try_decode<Kit>(saved.replace(`"dark"`, `"light"`)) is none
}
