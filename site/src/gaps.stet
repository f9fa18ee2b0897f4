// Groups uncovered pairs so that they're quick to read.
import ./kit { Kit, Option, OptionId, Setting, SettingId, has_option }
import ./pairs { Pair }

// The options of one setting that are never shown together with some other option.
pub data Partners { key setting: SettingId, options: List<Option> }
pub data Gap { setting: SettingId, option: Option, partners: List<Partners> }

// Some line has the pair's first option at its head, and its second after that.
pub spec fn is_named(lines: [Gap], pair: Pair) -> Bool {
  any gap in lines {
    gap.option.id == pair.first and lists(gap.partners, pair.second)
  }
}

spec fn lists(groups: [Partners], id: OptionId) -> Bool {
  any group in groups {
    any option in group.options { option.id == id }
  }
}

// The options are of two of these settings, with the first in the earlier one.
pub spec fn is_pair_of(settings: [Setting], pair: Pair) -> Bool {
  any at, setting in settings {
    setting.has(pair.first) and has_option(settings[at + 1..], pair.second)
  }
}

// The option has the label that she gave it, and is shown under its own setting.
spec fn is_hers(settings: [Setting], id: SettingId, option: Option) -> Bool {
  any setting in settings { setting.id == id and setting.options.has(option) }
}

spec fn are_hers(settings: [Setting], groups: [Partners]) -> Bool {
  every group in groups {
    every option in group.options { is_hers(settings, group.setting, option) }
  }
}

pub fn gaps(kit: Kit, uncovered: [Pair]) -> List<Gap> {
  claim every pair: Pair {
    is_named(result, pair) == (uncovered.has(pair) and is_pair_of(kit.settings, pair))
  }

  claim every gap in result {
    is_hers(kit.settings, gap.setting, gap.option) and are_hers(kit.settings, gap.partners)
  }

  pairs = Set.of(uncovered)
  var found = List<Gap>()
  for at, setting in kit.settings {
    invariant every pair: Pair {
      is_named(found, pair)
        == (pairs.has(pair) and any done in 0..at {
          kit.settings[done].has(pair.first) and has_option(kit.settings[done + 1..], pair.second)
        })
    }

    found.append(gaps_of(setting, kit.settings[at + 1..], pairs))
  }

  found
}

fn gaps_of(setting: Setting, later: [Setting], pairs: Set<Pair>) -> List<Gap> {
  claim every pair: Pair {
    is_named(result, pair)
      == (pairs.has(pair) and setting.has(pair.first) and has_option(later, pair.second))
  }

  claim every gap in result {
    gap.setting == setting.id and setting.options.has(gap.option) and are_hers(later, gap.partners)
  }

  var found = List<Gap>()
  for option in setting.options {
    partners = partners_of(option.id, later, pairs)
    if not partners.is_empty() { found.push(Gap { setting: setting.id, option, partners }) }
  }

  found
}

fn partners_of(first: OptionId, later: [Setting], pairs: Set<Pair>) -> List<Partners> {
  claim every second: OptionId {
    lists(result, second) == (pairs.has(Pair { first, second }) and has_option(later, second))
  }

  claim are_hers(later, result)

  var found = List<Partners>()
  for setting in later {
    options = setting.options.filter(option => pairs.has(Pair { first, second: option.id }))
    if not options.is_empty() { found.push(Partners { setting: setting.id, options }) }
  }

  found
}
