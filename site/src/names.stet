// The file name of each shot, as in "aurora_sign-in_dark_phone.png".
import json { Json }
import ./kit { Kit, OptionId, Setting, SettingId, has_fit_words }
import ./readings { Part, Reading, has_rival, readings, short_words, unusual_words }
import ./shots { Shot, is_combination }
import ./words { FitWord, Word, is_fit, on_disk, slug }

// Most disks take no name that's longer than this.
pub const max_name_bytes = 255

pub type Format is Json = png | jpg | webp

// The format that a file's ending says it has.
pub fn format_of(name: Str) -> Format? {
  ending = (try name.cut_last('.').1).lower_ascii()
  if ending == "jpeg" { :jpg } else { Format.from_name(ending) }
}

// `order` is the order of the settings in a name. Any that it leaves out come last. `usual` may
// have an option that she has since removed, whose id is never used again.
pub data Naming is Json {
  prefix: Text = "",
  order: List<SettingId> = [],
  format: Format = :png,
  usual: List<OptionId> = [],
}

pub fn Naming.set_usual(edit self, setting: Setting, option: OptionId?) {
  claim every id: OptionId {
    @usual.has(id) == (option == id or (not setting.has(id) and (old @usual).has(id)))
  }

  @usual.retain(id => not setting.has(id))
  if option is some(id) { @usual.push(id) }
}

// What all of a kit's names have in common. `positions` says which setting each part comes from,
// and `start` has the kit's own word, if it has one.
pub type Namer {
  pub readonly settings: List<Setting>,
  pub readonly positions: List<Int>,
  pub readonly start: List<Word>,
  pub readonly parts: List<Part>,
  ending: Text,
}
  claim every at in @positions { 0 <= at < @settings.size }
  claim @positions.size == @settings.size and every at in 0..@settings.size { @positions.has(at) }
  claim @parts.size == @positions.size
    and every index, at in @positions { @parts[index].setting == @settings[at] }
  claim every setting in @settings { has_fit_words(setting.options) }
  claim (every word in @start { is_fit(word) }) and is_plain(@ending)

// A space, a control character and these signs are refused by some disk, or make a name a path.
// A capital would let two names be one file on a disk that ignores case.
spec fn is_plain(name: [u8]) -> Bool {
  every byte in name {
    byte > ' '
      and byte is not (0x7f | '/' | '\\' | ':' | '*' | '?' | '"' | '<' | '>' | '|' | 'A'..='Z')
  }
}

// Windows takes each of these for a device, whatever ending it has.
const devices: List<Text> = [
  "con", "prn", "aux", "nul", "com0", "com1", "com2", "com3", "com4", "com5", "com6", "com7",
  "com8", "com9", "lpt0", "lpt1", "lpt2", "lpt3", "lpt4", "lpt5", "lpt6", "lpt7", "lpt8", "lpt9",
]

pub fn Namer.new(kit: Kit, naming: Naming) -> Namer {
  claim every shot: Shot {
    is_combination(result.settings, shot) == is_combination(kit.settings, shot)
  }

  claim if every setting in kit.settings { has_fit_words(setting.options) } {
    result.settings == kit.settings
  }

  claim result.parts.size == kit.settings.size
  claim every part in result.parts {
    part.usual == naming.usual.first_where(id => part.setting.has(id))
  }

  spelled = slug(naming.prefix)
  prefix: FitWord? = if spelled.is_empty() { none } else { spelled }
  settings = kit.settings.map(setting => setting.respelled())
  positions = List
    .filled_by(settings.size, at => at)
    .sorted_by(at => naming.order.find(settings[at].id) else naming.order.size)
  Namer {
    parts: positions.map(at => Part(settings[at], naming.usual)),
    settings,
    positions,
    start: if prefix is some(word) { [word] } else { [] },
    ending: ".{naming.format.name}",
  }
}

pub fn Namer.name(self, shot: Shot) -> Text {
  claim @words(shot) returns _
  claim result == joined(@words(shot)) + @ending
    or (@words(shot).size == 1 and result == joined(@words(shot)) + "_" + @ending)

  claim is_plain(result)
  claim every device in devices { result != device + @ending }

  // Her disk would hide a file that was just ".png".
  claim @settings.is_empty() or result != @ending

  unreserved(joined(@words(shot))) + @ending
}

fn Namer.words(self, shot: Shot) -> List<Word> {
  claim result.size >= @start.size and result[..@start.size] == @start
  claim @spells(result[@start.size..], shot) and every word in result { is_fit(word) }
  claim if not @has_usual_options() { @spells_in_full(result[@start.size..], shot) }

  words = if @has_usual(shot) and @hindrance(shot) is none {
    short_words(@parts, @reading(shot))
  } else {
    @positions.map(at => @settings[at].option(shot[at]).word)
  }

  prove @spells(words, shot)
  @start + words
}

fn Namer.reading(self, shot: Shot) -> Reading { @positions.map(at => shot[at]) }

pub fn Namer.has_usual_options(self) -> Bool { @parts.any(part => part.usual is not none) }

fn Namer.has_usual(self, shot: Shot) -> Bool {
  claim result == any index, part in @parts { part.usual == @ordered(shot)[index] }

  for index, at in @positions {
    if @parts[index].usual == shot[at] { return true }
  }

  false
}

// Why a shot keeps its full name, though it has a usual option.
pub type Hindrance = nothing_left | shared

// A name that's shared with an impossible shot counts, so that no rule changes a file's name.
pub fn Namer.hindrance(self, shot: Shot) -> Hindrance? {
  claim @is_shortened(shot) == (@has_usual(shot) and result is none)

  if not @has_usual(shot) { return none }
  own = @reading(shot)
  words = short_words(@parts, own)
  if @start.is_empty() and words.is_empty() { return :nothing_left }
  found = readings(@parts, words)

  // One of two readings isn't its own.
  prove if found.size > 1 { found[0] != own or found[1] != own }
  if found.size > 1 { :shared } else { none }
}

pub fn Namer.shot_of(self, reading: Reading) -> Shot {
  List.filled_by(@settings.size, at => reading[@positions.find(at) else panic("each has a part")])
}

// Only a name of one word can be a device's. No word has an underscore, so it's still its own.
fn unreserved(stem: Text) -> Text {
  if devices.has(stem) { stem + "_" } else { stem }
}

pub fn Namer.has(self, shot: Shot) -> Bool {
  claim result == is_combination(@settings, shot)

  if shot.size != @settings.size { return false }
  for at, setting in @settings {
    if not setting.has(shot[at]) { return false }
  }

  true
}

// The combination that has this name, found without listing them, since there may be too many.
pub fn Namer.shot_named(self, name: Str) -> Shot? {
  words = (try name.strip_suffix(@ending)).split('_').filter(word => not word.is_empty())
  if words.size < @start.size { return none }
  shot = try @shot_spelled(words[@start.size..].map(word => Word(word)))
  if @name(shot) == name { shot } else { none }
}

// The one combination that has these words, with all of its usual ones or with none of them.
pub fn Namer.shot_spelled(self, words: [Word]) -> Shot? {
  if words.size != @positions.size {
    return if readings(@parts, words) is [reading] { @shot_of(reading) } else { none }
  }

  var reading = Reading()
  for index, part in @parts {
    reading.push((try part.setting.options.first_where(option => option.word == words[index])).id)
  }

  @shot_of(reading)
}

// This is none while a setting has no options. A shot that keeps its full name may have a longer.
pub fn Namer.longest_name(self) -> Text? {
  var reading = Reading()
  for part in @parts {
    reading.push((try part.setting.options.max_by(it => (part.usual != it.id, it.word.size))).id)
  }

  @name(@shot_of(reading))
}

spec fn Namer.ordered(self, shot: Shot) -> [OptionId] { @positions.map(at => shot.get(at) else 0) }

// These are the words of the shot's name, after the kit's own.
spec fn Namer.spells(self, words: [Word], shot: Shot) -> Bool {
  if @is_shortened(shot) {
    words == unusual_words(@parts, @ordered(shot))
  } else {
    @spells_in_full(words, shot)
  }
}

spec fn Namer.is_shortened(self, shot: Shot) -> Bool {
  words = unusual_words(@parts, @ordered(shot))
  words.size < @parts.size
    and @start.size + words.size > 0
    and not has_rival(@parts, @ordered(shot))
}

spec fn Namer.spells_in_full(self, words: [Word], shot: Shot) -> Bool {
  words.size == @positions.size and every i, at in @positions {
    any option in @settings[at].options { shot.get(at) == option.id and words[i] == option.word }
  }
}

fn joined(words: [Word]) -> Text {
  claim if every word in words { is_fit(word) } { is_plain(result) and result.bytes.last() != '_' }
  claim if not words.is_empty() { result.size >= words[0].size }

  match words.size {
    0 => ""
    1 => words[0]
    else => words[0] + "_" + joined(words[1..])
  }
}

// No shot can overwrite another's file.
pub proof fn each_shot_has_its_own_name(namer: Namer, a: Shot, b: Shot) {
  require is_combination(namer.settings, a), is_combination(namer.settings, b), a != b
  claim if namer.name(a) returns first and namer.name(b) returns second { first != second }

  // A name gives its words back, and no two shots have the same words.
  if namer.words(a) returns x and namer.words(b) returns y {
    some_word_differs_on_any_disk(namer, a, b, x[namer.start.size..], y[namer.start.size..])
    words_read_back(x, y)
    prove joined(x) != joined(y) and joined(x) + "_" != joined(y) and joined(x) != joined(y) + "_"
  }
}

// Nor can a disk take each word of one shot's name for that word of another's.
pub proof fn some_word_differs_on_any_disk(namer: Namer, a: Shot, b: Shot, x: [Word], y: [Word]) {
  require is_combination(namer.settings, a), is_combination(namer.settings, b)
  require namer.spells(x, a), namer.spells(y, b)
  claim if x.size == y.size and every i in 0..x.size {
    on_disk(x[i]) returns key and on_disk(y[i]) returns other and key == other
  } {
    a == b
  }

  if not namer.is_shortened(a) and not namer.is_shortened(b) {
    prove every i, at in namer.positions {
      if a[at] != b[at] and on_disk(x[i]) returns key and on_disk(y[i]) returns other {
        key != other
      }
    }
  }
}

proof fn words_read_back(a: [Word], b: [Word]) {
  require not a.is_empty(), not b.is_empty()
  claim if joined(a) == joined(b) { a == b }

  if a.size > 1 and b.size > 1 {
    // No word holds an underscore, so equal names have equal first words and equal remainders.
    joined_parts_match(a[0], joined(a[1..]), '_', b[0], joined(b[1..]))
    words_read_back(a[1..], b[1..])
  }
}
