// The kit that a first visit shows.
import ./kit { Kit, OptionId, Seconds }

pub fn example_kit() -> Kit {
  var kit = Kit()
  add(edit kit, "Screen", 4, ["Sign in", "Home", "Inbox", "Search", "Profile", "Checkout"])
  add(edit kit, "State", 10, ["Filled", "Empty", "Error"])
  add(edit kit, "Theme", 15, ["Light", "Dark"])
  add(edit kit, "Device", 40, ["Phone", "Tablet", "Desktop"])
  add(edit kit, "Language", 90, ["English", "German", "Arabic"])
  kit.put_rule(ids_of(kit, ["Sign in", "Profile", "Empty"]))
  kit.put_rule(ids_of(kit, ["Checkout", "Tablet", "Arabic"]))
  kit
}

pub fn add(edit kit: Kit, name: Str, seconds: Seconds, labels: List<Text>) {
  id = kit.add_setting(name, seconds)
  kit.set_options(id, labels)
}

// The options that have these labels, in the kit's order.
pub fn ids_of(kit: Kit, labels: List<Text>) -> List<OptionId> {
  options = kit.settings.flat_map(setting => setting.options)
  options.filter(option => labels.has(option.label)).map(option => option.id)
}
