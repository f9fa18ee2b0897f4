// What she has to change to get from the settings that she has to a shot, and how long it takes.
import ./kit { Kit, OptionId, SettingId }
import ./shots { Shot }

// The option that each setting is on. One that isn't in the map might be on anything.
pub type Setup = Map<SettingId, OptionId>

pub data Switch { key setting: SettingId, from: OptionId?, to: OptionId, seconds: Int }

// The slowest come first, since she can make the others while she waits.
pub fn switches(kit: Kit, setup: Setup, shot: Shot) -> List<Switch> {
  require shot.size == kit.settings.size

  // Nothing that has to change is left out.
  claim every at, setting in kit.settings {
    setup.get(setting.id) == shot[at]
      or any switch in result { switch.setting == setting.id and switch.to == shot[at] }
  }

  // Each starts from what she has, changes it, and ends at what the shot needs.
  claim every switch in result {
    switch.from == setup.get(switch.setting)
      and switch.from != switch.to
      and any at, setting in kit.settings { switch.setting == setting.id and switch.to == shot[at] }
  }

  var needed = List<Switch>()
  for at, setting in kit.settings {
    from = setup.get(setting.id)
    if from == shot[at] { continue }
    needed.push(Switch { setting: setting.id, from, to: shot[at], seconds: setting.seconds })
  }

  needed.sorted_by(switch => -switch.seconds)
}

// The switches of `told` that she's no longer asked for, or that now lead to another option.
pub fn withdrawn(told: [Switch], now_told: [Switch]) -> List<Switch> {
  claim every switch: Switch {
    spec stands = any now in now_told { now.setting == switch.setting and now.to == switch.to }
    result.has(switch) == (told.has(switch) and not stands)
  }

  told.filter(
    switch => not now_told.any(now => now.setting == switch.setting and now.to == switch.to)
  )
}

// The settings that she has once she's ready to take this shot.
pub fn setup_for(kit: Kit, shot: Shot) -> Setup {
  require shot.size == kit.settings.size
  claim every at, setting in kit.settings { result.get(setting.id) == shot[at] }

  var setup = Setup()
  for at, setting in kit.settings { setup[setting.id] = shot[at] }
  setup
}
