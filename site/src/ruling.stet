// How ticked boxes become a rule, and what becomes of a rule when options are removed.
import ./kit { Kit, OptionId, Rule, Setting, has_option }
import ./shots { Shot, applies, is_combination, is_impossible }

// In each setting's row of boxes, the shot's option is ticked, or else none is.
pub spec fn matches_ticks(settings: [Setting], ticked: [OptionId], shot: [OptionId]) -> Bool {
  shot.size == settings.size and every at, setting in settings {
    ticked.has(shot[at]) or every option in setting.options { not ticked.has(option.id) }
  }
}

pub fn rule_of(kit: Kit, ticked: [OptionId]) -> Rule {
  claim result.conditions.is_empty() == not any id in ticked { has_option(kit.settings, id) }
  claim every shot: Shot {
    if is_combination(kit.settings, shot) {
      applies(result, shot) == matches_ticks(kit.settings, ticked, shot)
    }
  }

  by_setting = kit.settings.map(setting => ticked_in(setting, ticked))
  conditions = by_setting.filter(ids => not ids.is_empty())
  prove every ids in by_setting { ids.is_empty() or conditions.has(ids) }

  // No two settings share an option, so a shot can only meet a row's condition in that row.
  prove every shot: Shot {
    if is_combination(kit.settings, shot) {
      every at, ids in by_setting {
        (any id in ids { shot.has(id) }) == ticked.has(shot[at])
      }
    }
  }

  Rule { conditions }
}

fn ticked_in(setting: Setting, ticked: [OptionId]) -> List<OptionId> {
  claim every id: OptionId { result.has(id) == (setting.has(id) and ticked.has(id)) }

  setting.options.map(option => option.id).filter(id => ticked.has(id))
}

// Each condition has an option, and all of its options are in the kit.
pub spec fn is_whole(rule: Rule, settings: [Setting]) -> Bool {
  every ids in rule.conditions {
    ids.size > 0 and every id in ids { has_option(settings, id) }
  }
}

// A rule that has lost a whole condition goes too. Without that condition it would rule out shots
// that she never called impossible.
pub fn tidied(rules: [Rule], settings: [Setting]) -> List<Rule> {
  claim every rule in result { is_whole(rule, settings) }
  claim if every rule in rules { is_whole(rule, settings) } { result == rules }
  claim every shot: Shot {
    if every id in shot { has_option(settings, id) } {
      is_impossible(result, shot) == is_impossible(rules, shot)
    }
  }

  var kept = List<Rule>()
  for rule in rules {
    left = narrowed(rule, settings)
    if left.conditions.all(ids => not ids.is_empty()) { kept.push(left) }
  }

  kept
}

fn narrowed(rule: Rule, settings: [Setting]) -> Rule {
  claim every ids in result.conditions {
    every id in ids { has_option(settings, id) }
  }

  claim if is_whole(rule, settings) { result == rule }
  claim every shot: Shot {
    if every id in shot { has_option(settings, id) } {
      applies(result, shot) == applies(rule, shot)
    }
  }

  Rule { conditions: rule.conditions.map(ids => ids.filter(id => has_option(settings, id))) }
}
