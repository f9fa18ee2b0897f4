// Which options a name's words could stand for, once the usual ones are left out of it.
import ./kit { OptionId, Setting }
import ./words { on_disk }

// A setting's place in a name. `written` has its other options, by their words as a disk has them.
pub data Part { usual: OptionId?, written: Map<Text, OptionId> }

// An option that she has removed is usual no longer.
pub fn Part.new(setting: Setting, chosen: OptionId?) -> Part {
  others = setting.options.filter(option => chosen != option.id)
  Part {
    usual: if chosen is some(id) and setting.has(id) { id } else { none },
    written: Map.of(others, option => (on_disk(option.word), option.id)),
  }
}

// An option for each part, in the name's order.
pub type Reading = List<OptionId>

// This stops once it has two, since there may be thousands.
pub fn readings(parts: [Part], keys: [Text]) -> List<Reading> {
  if keys.size > parts.size { return [] }
  part = parts.first() else return [[]]
  var found = List<Reading>()
  if keys.first() is some(key) and part.written.get(key) is some(id) {
    found = readings(parts[1..], keys[1..]).map(rest => [id] + rest)
  }

  if found.size < 2 and part.usual is some(id) {
    found.append(readings(parts[1..], keys).map(rest => [id] + rest))
  }

  found
}
