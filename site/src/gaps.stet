// Groups uncovered pairs so that they're quick to read.
import ./kit { Kit, Option, SettingId }
import ./pairs { Pair }

// The options of one setting that are never shown together with some other option.
pub data Partners { key setting: SettingId, labels: List<Text> }
pub data Gap { setting: SettingId, option: Option, partners: List<Partners> }

pub fn gaps(kit: Kit, uncovered: [Pair]) -> List<Gap> {
  pairs = Set.of(uncovered)
  var found = List<Gap>()
  for at, setting in kit.settings {
    for option in setting.options {
      partners = kit.settings[at + 1..].filter_map(other => {
        unseen = other.options.filter(it => pairs.has(Pair { first: option.id, second: it.id }))
        if unseen.is_empty() { return none }
        Partners { setting: other.id, labels: unseen.map(it => it.label) }
      })

      if not partners.is_empty() { found.push(Gap { setting: setting.id, option, partners }) }
    }
  }

  found
}
