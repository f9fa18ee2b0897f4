// The words that a name has once the usual ones are left out, and which options they could stand
// for.
import ./kit { OptionId, Setting, has_fit_words }
import ./words { Word, is_fit, on_disk }

// A setting's place in a name. `written` has its other options, by their words as a disk has them.
pub type Part {
  pub readonly setting: Setting,
  pub readonly usual: OptionId?,
  written: Map<Text, OptionId>,
}
  claim has_fit_words(@setting.options)
  claim if @usual is some(id) { @setting.has(id) }
  claim every option in @setting.options {
    @usual == option.id or @written.get(on_disk(option.word)) == option.id
  }
  claim every key, id in @written {
    @usual != id
      and any option in @setting.options { option.id == id and on_disk(option.word) == key }
  }

// An option that she has removed is usual no longer.
pub fn Part.new(setting: Setting, chosen: [OptionId]) -> Part {
  proved require has_fit_words(setting.options)
  claim result.setting == setting and result.usual == chosen.first_where(id => setting.has(id))

  usual: OptionId? = chosen.first_where(id => setting.has(id))
  others = setting.options.filter(option => usual != option.id)
  Part { setting, usual, written: Map.of(others, option => (on_disk(option.word), option.id)) }
}

// A combination, with its options in the order of the name's parts.
pub type Reading = List<OptionId>

pub spec fn is_choice(parts: [Part], ids: [OptionId]) -> Bool {
  ids.size == parts.size and every at, part in parts { part.setting.has(ids[at]) }
}

spec fn word_of(part: Part, id: OptionId) -> Word {
  part.setting.options.first_where(option => option.id == id)?.word else ""
}

pub spec fn unusual_words(parts: [Part], ids: [OptionId]) -> [Word] {
  claim result.size <= parts.size
  claim if ids.size == parts.size {
    (result.size < parts.size) == any at, part in parts { part.usual == ids[at] }
  }

  if parts.is_empty() or ids.is_empty() { return [] }
  rest = unusual_words(parts[1..], ids[1..])
  if parts[0].usual == ids[0] { rest } else { [word_of(parts[0], ids[0])] + rest }
}

pub fn short_words(parts: [Part], ids: [OptionId]) -> List<Word> {
  require ids.size == parts.size
  claim result == unusual_words(parts, ids) and is_choice(parts, ids)
  claim every word in result { is_fit(word) }

  part = parts.first() else return []
  var words = short_words(parts[1..], ids[1..])
  if part.usual != ids[0] { words.insert(0, part.setting.option(ids[0]).word) }
  words
}

// Some disk would take each of these words for the other list's.
pub spec fn are_alike(a: [Word], b: [Word]) -> Bool {
  a.size == b.size and every at in 0..a.size { on_disk(a[at]) == on_disk(b[at]) }
}

pub spec fn has_rival(parts: [Part], ids: [OptionId]) -> Bool {
  any other: Reading {
    is_choice(parts, other)
      and other != ids
      and are_alike(unusual_words(parts, other), unusual_words(parts, ids))
  }
}

// The combinations whose short names have these words. It stops once it has two, since there may be
// thousands.
pub fn readings(parts: [Part], words: [Word]) -> List<Reading> {
  claim result.all_distinct(ids => ids)
  claim every ids in result {
    is_choice(parts, ids) and are_alike(unusual_words(parts, ids), words)
  }

  claim every ids: Reading {
    if result.size < 2 and is_choice(parts, ids) and are_alike(unusual_words(parts, ids), words) {
      result.has(ids)
    }
  }

  keys = words.map(word => on_disk(word))
  prove every ids: Reading {
    is_reading(parts, keys, ids)
      == (is_choice(parts, ids) and are_alike(unusual_words(parts, ids), words))
  } by {
    reading_is_spelling(parts, keys, words, ids)
  }

  search(parts, keys)
}

// Each part is either left out, for its usual option, or takes the next key.
spec fn is_reading(parts: [Part], keys: [Text], ids: [OptionId]) -> Bool {
  claim if result { keys.size <= parts.size and ids.size == parts.size }

  if parts.is_empty() or ids.is_empty() {
    return parts.is_empty() and ids.is_empty() and keys.is_empty()
  }

  (parts[0].usual == ids[0] and is_reading(parts[1..], keys, ids[1..]))
    or (not keys.is_empty()
      and parts[0].written.get(keys[0]) == ids[0]
      and is_reading(parts[1..], keys[1..], ids[1..]))
}

fn search(parts: [Part], keys: [Text]) -> List<Reading> {
  claim result.all_distinct(ids => ids)
  claim every ids in result { is_reading(parts, keys, ids) }
  claim every ids: Reading {
    if result.size < 2 and is_reading(parts, keys, ids) { result.has(ids) }
  }

  if keys.size > parts.size { return [] }
  part = parts.first() else return [[]]
  var found = List<Reading>()
  if keys.first() is some(key) and part.written.get(key) is some(id) {
    found = search(parts[1..], keys[1..]).map(rest => [id] + rest)
  }

  if found.size < 2 and part.usual is some(id) {
    found.append(search(parts[1..], keys).map(rest => [id] + rest))
  }

  found
}

proof fn reading_is_spelling(parts: [Part], keys: [Text], words: [Word], ids: [OptionId]) {
  require keys.size == words.size, every at, word in words { keys[at] == on_disk(word) }
  claim is_reading(parts, keys, ids)
    == (is_choice(parts, ids) and are_alike(unusual_words(parts, ids), words))

  if not parts.is_empty() and not ids.is_empty() {
    reading_is_spelling(parts[1..], keys, words, ids[1..])
    if not keys.is_empty() {
      reading_is_spelling(parts[1..], keys[1..], words[1..], ids[1..])
    }
  }
}
