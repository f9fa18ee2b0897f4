// The file name of each shot, as in "aurora_sign-in_dark_phone.png".
import json { Json }
import ./kit { Kit, Setting, SettingId, has_fit_words }
import ./shots { Shot, is_combination }
import ./words { FitWord, Word, is_fit, on_disk, slug }

// Most disks take no name that's longer than this.
pub const max_name_bytes = 255

pub type Format is Json = png | jpg | webp

// The format that a file's ending says it has.
pub fn format_of(name: Str) -> Format? {
  ending = (try name.cut_last('.').1).lower_ascii()
  if ending == "jpeg" { :jpg } else { Format.from_name(ending) }
}

// `order` is the order of the settings in a name. Any that it leaves out come last.
pub data Naming is Json { prefix: Text = "", order: List<SettingId> = [], format: Format = :png }

// What all of a kit's names have in common. `positions` says which setting each word comes from.
pub type Namer {
  pub readonly settings: List<Setting>,
  pub readonly positions: List<Int>,
  pub readonly start: Text,
  ending: Text,
}
  claim every at in @positions { 0 <= at < @settings.size }
  claim every at in 0..@settings.size { @positions.has(at) }
  claim every setting in @settings { has_fit_words(setting.options) }
  claim is_plain(@start) and is_plain(@ending)

// A space, a control character and these signs are refused by some disk, or make a name a path.
// A capital would let two names be one file on a disk that ignores case.
spec fn is_plain(name: [u8]) -> Bool {
  every byte in name {
    byte > ' '
      and byte is not (0x7f | '/' | '\\' | ':' | '*' | '?' | '"' | '<' | '>' | '|' | 'A'..='Z')
  }
}

// Windows takes each of these for a device, whatever ending it has.
const devices: List<Text> = [
  "con", "prn", "aux", "nul", "com0", "com1", "com2", "com3", "com4", "com5", "com6", "com7",
  "com8", "com9", "lpt0", "lpt1", "lpt2", "lpt3", "lpt4", "lpt5", "lpt6", "lpt7", "lpt8", "lpt9",
]

pub fn Namer.new(kit: Kit, naming: Naming) -> Namer {
  claim every shot: Shot {
    is_combination(result.settings, shot) == is_combination(kit.settings, shot)
  }

  claim if every setting in kit.settings { has_fit_words(setting.options) } {
    result.settings == kit.settings
  }

  spelled = slug(naming.prefix)
  prefix: FitWord? = if spelled.is_empty() { none } else { spelled }
  positions = List.filled_by(kit.settings.size, at => at)
  Namer {
    settings: kit.settings.map(setting => setting.respelled()),
    positions: positions.sorted_by(
      at => naming.order.find(kit.settings[at].id) else naming.order.size
    ),
    start: if prefix is some(word) { "{word}_" } else { "" },
    ending: ".{naming.format.name}",
  }
}

pub fn Namer.name(self, shot: Shot) -> Text {
  claim any words: List<Word> {
    @spells(words, shot)
      and (result == @start + joined(words) + @ending
        or (words.size <= 1 and result == @start + joined(words) + "_" + @ending))
  }

  claim is_plain(result)
  claim every device in devices { result != device + @ending }

  words = @positions.map(at => @settings[at].option(shot[at]).word)
  unreserved(@start + joined(words)) + @ending
}

// Only a name of one word can be a device's. No word has an underscore, so it's still its own.
fn unreserved(stem: Text) -> Text {
  if devices.has(stem) { stem + "_" } else { stem }
}

pub fn Namer.has(self, shot: Shot) -> Bool {
  claim result == is_combination(@settings, shot)

  if shot.size != @settings.size { return false }
  for at, setting in @settings {
    if not setting.has(shot[at]) { return false }
  }

  true
}

// The combination that has this name, found without listing them, since there may be too many.
pub fn Namer.shot_named(self, name: Str) -> Shot? {
  stem = try (try name.strip_prefix(@start)).strip_suffix(@ending)
  words = stem.split('_').list()
  var shot = Shot()
  for at, setting in @settings {
    word = try words.get(try @positions.find(at))
    shot.push((try setting.options.first_where(option => option.word == word)).id)
  }

  if @name(shot) == name { shot } else { none }
}

// This is none while a setting has no options.
pub fn Namer.longest_name(self) -> Text? {
  var shot = Shot()
  for setting in @settings {
    shot.push((try setting.options.max_by(it => it.word.size)).id)
  }

  @name(shot)
}

spec fn Namer.spells(self, words: [Word], shot: Shot) -> Bool {
  words.size == @positions.size and every i, at in @positions {
    any option in @settings[at].options { shot.get(at) == option.id and words[i] == option.word }
  }
}

fn joined(words: [Word]) -> Text {
  claim if every word in words { is_fit(word) } { is_plain(result) }

  match words.size {
    0 => ""
    1 => words[0]
    else => words[0] + "_" + joined(words[1..])
  }
}

// No shot can overwrite another's file.
pub proof fn each_shot_has_its_own_name(namer: Namer, a: Shot, b: Shot) {
  require is_combination(namer.settings, a), is_combination(namer.settings, b), a != b
  claim if namer.name(a) returns first and namer.name(b) returns second { first != second }

  // A name gives its words back, and the words of one setting all differ.
  prove every x: List<Word> {
    every y: List<Word> {
      if namer.spells(x, a) and namer.spells(y, b) { joined(x) != joined(y) }
    }
  } by {
    words_read_back(x, y)
  }
}

// Nor can a disk take each word of one shot's name for that word of another's.
pub proof fn some_word_differs_on_any_disk(namer: Namer, a: Shot, b: Shot, x: [Word], y: [Word]) {
  require is_combination(namer.settings, a), is_combination(namer.settings, b)
  require namer.spells(x, a), namer.spells(y, b)
  claim if every i in 0..x.size {
    on_disk(x[i]) returns key and on_disk(y[i]) returns other and key == other
  } {
    a == b
  }

  prove every i, at in namer.positions {
    if a[at] != b[at] and on_disk(x[i]) returns key and on_disk(y[i]) returns other { key != other }
  }
}

proof fn words_read_back(a: [Word], b: [Word]) {
  require a.size == b.size
  claim if joined(a) == joined(b) { a == b }

  if a.size > 1 {
    // No word holds an underscore, so equal names have equal first words and equal remainders.
    joined_parts_match(a[0], joined(a[1..]), '_', b[0], joined(b[1..]))
    words_read_back(a[1..], b[1..])
  }
}
