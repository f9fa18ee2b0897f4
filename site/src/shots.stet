// Which shots a kit needs.
import ./kit { Kit, OptionId, Rule, Setting }

// One option of each setting, in the order of the kit's settings.
pub type Shot = List<OptionId>

// Every combination is worked out whenever the kit changes, and more would make the page sluggish.
pub const max_combinations = 20_000

pub spec fn is_combination(settings: [Setting], shot: [OptionId]) -> Bool {
  shot.size == settings.size and every at in 0..shot.size { settings[at].has(shot[at]) }
}

pub spec fn applies(rule: Rule, shot: [OptionId]) -> Bool {
  every condition in rule.conditions {
    any id in condition { shot.has(id) }
  }
}

pub spec fn is_impossible(rules: [Rule], shot: [OptionId]) -> Bool {
  any rule in rules { applies(rule, shot) }
}

pub spec fn is_required(kit: Kit, shot: [OptionId]) -> Bool {
  is_combination(kit.settings, shot) and not is_impossible(kit.rules, shot)
}

// Every combination that no rule applies to, in the order that she listed the options.
pub fn required_shots(kit: Kit) -> List<Shot> {
  claim every shot: Shot { result.has(shot) == is_required(kit, shot) }
  claim result.all_distinct(shot => shot)

  combinations(kit.settings).filter(shot => not is_ruled_out(kit, shot))
}

pub fn is_ruled_out(kit: Kit, shot: Shot) -> Bool { kit.rules.any(rule => rules_out(rule, shot)) }

fn rules_out(rule: Rule, shot: Shot) -> Bool {
  rule.conditions.all(condition => condition.any(id => shot.has(id)))
}

fn combinations(settings: [Setting]) -> List<Shot> {
  claim every shot: Shot { result.has(shot) == is_combination(settings, shot) }
  claim result.all_distinct(shot => shot)

  last = settings.last() else return [[]]
  with_each_option(combinations(settings[..settings.size - 1]), last)
}

fn with_each_option(stems: [Shot], setting: Setting) -> List<Shot> {
  proved require stems.all_distinct(stem => stem)
  claim every shot: Shot {
    result.has(shot)
      == (shot.size > 0 and stems.has(shot[..shot.size - 1]) and setting.has(shot[shot.size - 1]))
  }

  claim result.all_distinct(shot => shot)

  var shots = List<Shot>()
  for stem in stems {
    shots.append(setting.options.map(option => stem + [option.id]))
  }

  shots
}

// This stops counting just past the limit, so that it can't overflow.
pub fn combination_count(settings: [Setting]) -> Int {
  var count = 1
  for setting in settings {
    count = min(count * setting.options.size, max_combinations + 1)
  }

  count
}

// How many combinations this rule applies to, whatever the others do. It's none if the kit has no
// combinations, or too many to count.
pub fn ruled_out_count(kit: Kit, rule: Rule) -> Int? {
  if not (0 < combination_count(kit.settings) <= max_combinations) { return none }
  ticked = rule.conditions.flatten()
  var count = 1
  for setting in kit.settings {
    named = setting.options.count(option => ticked.has(option.id))
    count *= if named == 0 { setting.options.size } else { named }
  }

  count
}

// Why a kit has no checklist yet.
pub type Obstacle = no_settings | no_options(setting_name: Text) | too_many | all_impossible

pub fn checked_shots(kit: Kit) -> List<Shot> {
  claim if succeeds { result == required_shots(kit) }

  // A kit is only refused if it needs no shots, or if it's too large.
  claim if fails
      and not kit.settings.is_empty()
      and combination_count(kit.settings) <= max_combinations {
    every shot: Shot { not is_required(kit, shot) }
  }

  if kit.settings.is_empty() { fail Obstacle.no_settings }
  if kit.settings.first_where(it => it.options.is_empty()) is some(setting) {
    fail Obstacle.no_options(setting.name)
  }

  if combination_count(kit.settings) > max_combinations { fail Obstacle.too_many }

  shots = required_shots(kit)
  if shots.is_empty() { fail Obstacle.all_impossible }
  shots
}
