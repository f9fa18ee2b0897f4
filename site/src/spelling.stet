// A shot's name, letter for letter, in the name of a file. A file that has one is that shot's,
// even if a mark after it or the kit's earlier name is also some option's word.
import ./marks { is_number, without_last_mark }
import ./names { Namer }
import ./words { Word, is_fit }

// The options' words of the shot's name that `stem` is, apart from any marks.
pub fn spelled_words(namer: Namer, stem: Str) -> List<Word>? {
  var rest = stem.strip_prefix("Copy of ") else stem
  loop {
    if exact_words(namer, rest) is some(words) { return words }
    shorter = try without_last_mark(rest, kit_has_name: not namer.start.is_empty())

    // It's no mark if it ends an option's word, as it may in "shop_final" or "shop_ipad-2".
    last_part = rest.cut_last('_').1 else rest
    if all_words(namer).any(word => word == last_part) { return none }
    rest = shorter
  }
}

// The name may be short or full, and may begin with the kit's name, an earlier one or neither.
fn exact_words(namer: Namer, stem: Str) -> List<Word>? {
  if not is_fit(stem.replace("_", "")) { return none }
  words = stem.split('_').filter(word => not word.is_empty()).map(word => Word(word))
  first = try words.first()
  rest = words[1..]
  if namer.start.has(first) {
    return if namer.shot_spelled(rest) is none { none } else { rest }
  }

  if (namer.start.is_empty() or not is_counter(words)) and namer.shot_spelled(words) is not none {
    return words
  }

  if rest.is_empty() or is_counter(rest) or namer.shot_spelled(rest) is none { return none }

  // A time may go on from the first part, as in "2027-01-09-10_15_02".
  if is_number(first.split('-').list().last() else "") and is_number(rest[0]) { return none }

  // An option in the first part may be one that a short name leaves out. In a kit with no name, or
  // just one setting, one that's the whole part is as likely to be meant as the others.
  known = all_words(namer)
  is_full = rest.size == namer.settings.size
  is_spare = known.has(first) and (namer.start.is_empty() or rest.size == 1)
  if is_earlier_name(first, known) or (is_full and not is_spare) { rest } else { none }
}

fn all_words(namer: Namer) -> List<Word> {
  namer.settings.flat_map(setting => setting.options.map(option => option.word))
}

// Without the kit's name, nothing tells a lone number from a tool's counter.
fn is_counter(words: [Word]) -> Bool { words is [word] and is_number(word) }

// A first part that has no option and no number may be a name that the kit once had.
pub fn is_earlier_name(first: Str, known: [Word]) -> Bool {
  not known.any(word => "-{first}-".contains("-{word}-"))
    and not first.split('-').any(word => is_number(word))
}
