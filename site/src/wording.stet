// Puts times, options and pairs into words.
import ./kit { Kit, OptionId, Rule, Setting, SettingId }
import ./losses { Losses }
import ./shots { Obstacle, max_combinations }

// Anything over ten minutes is rounded up to a minute, since it's only an estimate.
pub fn rounded(seconds: Int) -> Int {
  if seconds < 600 { seconds } else { seconds.round_up(60) }
}

pub fn duration(exact_seconds: Int) -> Text {
  seconds = rounded(exact_seconds)
  if seconds < 60 { return "{seconds} s" }
  if seconds % 60 != 0 { return "{seconds / 60} min {seconds % 60} s" }
  minutes = seconds / 60
  if minutes < 60 { return "{minutes} min" }
  hours = (minutes / 60).with_commas()
  if minutes % 60 == 0 { "{hours} h" } else { "{hours} h {minutes % 60} min" }
}

pub fn title(setting: Setting) -> Text {
  if setting.name.is_blank() { "Unnamed setting" } else { setting.name.trim() }
}

// This is none for an option that has been removed.
pub fn label(kit: Kit, id: OptionId?) -> Text? {
  option = try id
  setting = try kit.settings.first_where(setting => setting.has(option))
  setting.option(option).label
}

pub fn setting_title(kit: Kit, id: SettingId) -> Text {
  title(kit.settings.first_where(setting => setting.id == id) else return "")
}

pub fn labels(kit: Kit, ids: [OptionId]) -> List<Text> { ids.filter_map(id => label(kit, id)) }

pub fn rule(kit: Kit, impossible: Rule) -> Text {
  clauses = impossible.conditions.filter_map(ids => {
    setting = try kit.settings.first_where(setting => ids.any(id => setting.has(id)))
    "{title(setting)} is {labels(kit, ids).join(" or ")}"
  })

  "Never when {clauses.join(" and ")}."
}

pub fn losses(lost: Losses) -> Text {
  parts = [("removed", lost.removed.size), ("changed", lost.narrowed.size)]
    .filter(((_, count)) => count > 0)
    .map(((verb, count)) => "{verb} {count.with_noun("rule", "rules")}")
  "That also {parts.join(" and ")}. Undo puts it all back."
}

pub fn obstacle(reason: Obstacle) -> Text {
  match reason {
    :no_settings => "Add a setting to begin."
    :no_options(name) if name.is_blank() => "Give the new setting at least one option."
    :no_options(name) => "Give {name.trim()} at least one option."
    :too_many => "That's over {max_combinations.with_commas()} combinations. Remove some options, or split the kit in two."
    :all_impossible => "Your rules make every combination impossible. Change or remove one."
  }
}

// Each setting has a hue wherever it's shown. A golden angle apart, no two are alike.
pub fn hue(kit: Kit, id: SettingId) -> Int { (255 + 137 * (kit.position(id) else 0)) % 360 }

expect [0, 59, 60, 95, 599].map(duration) == ["0 s", "59 s", "1 min", "1 min 35 s", "9 min 59 s"]
expect [601, 3541, 3660].map(duration) == ["11 min", "1 h", "1 h 1 min"]
