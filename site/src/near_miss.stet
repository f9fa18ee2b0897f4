// Which shot a file was meant to be. A name that doesn't mention a setting may be a short one, but
// it may as well be a screenshot tool's, or have an option that's misspelled or gone. So every word
// of such a name has to be accounted for.
import ./cut_name { cut_inside_numbers }
import ./marks {
  ends_in_bare_number, is_copy_number, is_mark, is_number, without_bracketed_copy_numbers,
}
import ./names { Namer, format_of }
import ./readings { Reading }
import ./shots { Shot }
import ./spelling { is_earlier_name, spelled_words }
import ./words { Word, slug }

// An `unclear` name is made of the kit's words, so no tool gave it, but it spells no single shot.
pub type Likeness = unlike | unclear | like(Shot)

pub fn likeness(namer: Namer, name: Str) -> Likeness {
  if format_of(name) is none { return :unlike }
  stem = name.cut_last('.').0
  if spelled_words(namer, stem) is some(words) {
    found = spelled(namer, words)
    if not ends_in_bare_number(stem) { return found }

    // "shop_ipad 17" may be a copy of shop_ipad.png, or the shot that has 17.
    numbered = Mentions(namer, stem)
    is_either = numbered.is_hers and numbered.shot(namer) is some(other) and found != :like(other)
    return if is_either { :unclear } else { found }
  }

  mentions = Mentions(namer, stem)
  if mentions.shot(namer) is some(shot) { return :like(shot) }
  if mentions.is_hers { return :unclear }

  // A shot's full name may stand among other words, as in "old shop_on_off".
  inner = stem.split(' ')
    .filter(part => part.has('_') and not is_number(part.replace("_", "")))
    .filter_map(part => spelled_words(namer, part))
  match inner.filter(words => words.size == namer.settings.size) {
    [] => :unlike
    [words] => spelled(namer, words)
    else => :unclear
  }
}

fn spelled(namer: Namer, words: [Word]) -> Likeness {
  :like(namer.shot_spelled(words) else panic("they were found to spell one"))
}

// A file's name, taken apart. `words` are options' words, and `others` are what nothing explains.
// `doubted` are options' words that may just be part of a date, a time or a counter. It `is_hers`
// if it has the kit's name and some words, and nothing unexplained but a copy's number.
data Mentions {
  has_kit_name: Bool,
  words: List<Word> = [],
  doubted: List<Word> = [],
  others: List<Text> = [],
  is_hers: Bool = false,
}

fn Mentions.new(namer: Namer, name: Str) -> Mentions {
  stem = without_bracketed_copy_numbers(name)
  mentions = Mentions.read(namer, stem, finds_stamps: true)
  if not mentions.has_kit_name or not mentions.others.any(word => word.has('.')) { return mentions }

  // Options can look like a time, as in "Shop-iPhone-15-17-24". Then they explain all of it.
  plain = Mentions.read(namer, stem, finds_stamps: false)
  unexplained = mentions.others + mentions.doubted
  if (plain.others + plain.doubted).all(word => unexplained.has(word)) { plain } else { mentions }
}

// Spells a name as words are, with underscores kept, and a dot wherever a number mustn't be split.
fn outline(stem: Str, finds_stamps: Bool) -> Text {
  pieces = cut_inside_numbers(stem, cuts_stamps: finds_stamps)
  pieces.map(piece => piece.split('_').map(slug).join("_")).join(".") + "_"
}

fn Mentions.read(namer: Namer, stem: Str, finds_stamps: Bool) -> Mentions {
  text = outline(stem, finds_stamps)
  terms = text.replace("_", "-")
  dashed = terms.replace(".", "-")
  start = namer.start.map(word => "{word}-").join("")
  has_kit_name = dashed.starts_with(start)

  known = namer.settings.flat_map(setting => {
    setting.options.filter(option => dashed.contains(option.word)).map(option => option.word)
  })

  excused = if has_kit_name { remark_words(stem, finds_stamps) } else { [] }
  first = dashed[..text.cut('_').0.size]
  has_earlier_name = not has_kit_name and is_earlier_name(first, known)
  var at = if has_kit_name { start.size } else if has_earlier_name { first.size + 1 } else { 0 }

  // A number is only an option if it follows nothing but the kit's name, options and settings'
  // names. So it is with a short word just after a date or a time, such as "at" or "PM".
  var takes_numbers = has_kit_name and not (at == 0 and is_number(terms.cut('-').0))
  var follows_stamp = false
  var mentions = Mentions { has_kit_name }
  while at < text.size {
    // "phone-landscape" is one word if it can be, but "phone_landscape" is two if it can be.
    longest = known
      .filter(word => dashed[at..].starts_with("{word}-") and text[at + word.size] != '.')
      .max_by(word => (word == text[at..].cut('_').0, word.size))
    word = longest else terms[at..].cut('-').0
    at += word.size + 1
    if word.is_empty() { continue }

    is_in_stamp = follows_stamp and word.char_count() <= 2
    if longest is some(found) and (takes_numbers or not (is_number(word) or is_in_stamp)) {
      mentions.words.push(found)
      follows_stamp = false

      // "copy 2" counts copies, even in a kit that has those options.
      if word == "copy" and text[at - 1] != '_' { takes_numbers = false }
      continue
    }

    takes_numbers = takes_numbers and names_a_setting(namer, word)
    follows_stamp = is_in_stamp or word.has('.') or (is_number(word) and word.size >= 5)
    if longest is some(found) {
      mentions.doubted.push(found)
    } else if not (is_mark(word) or excused.has(word)) {
      mentions.others.push(word)
    }
  }

  // The kit's name needn't come first.
  unexplained =
    mentions.others.filter(word => not is_copy_number(word, :among_words)).map(word => "{word}-")
  mentions.is_hers = not mentions.words.is_empty()
    and not has_earlier_name
    and unexplained.join("") == if has_kit_name { "" } else { start }
  mentions
}

fn names_a_setting(namer: Namer, word: Str) -> Bool {
  namer.settings.any(setting => slug(setting.name).split('-').any(part => part == word))
}

// What's added to "shop_home" after a space is a remark, as in "shop_home - Kopie". That may be the
// time that a Mac adds to a name that's taken, but any other number may be a tool's.
fn remark_words(stem: Str, finds_stamps: Bool) -> List<Text> {
  (head, some(remark)) = stem.cut(' ') else return []
  if not head.has('_') { return [] }
  outline(remark, finds_stamps)
    .replace("_", "-")
    .split('-')
    .map(word => Text(word))
    .filter(word => not is_number(word) or is_dotted_time(word))
}

fn is_dotted_time(word: Str) -> Bool {
  word.has('.') and word.split('.').all(part => is_number(part) and part.size <= 2)
}

// "shop_home-2" is a copy, but "shop_2", "IMG_2" and "Desktop - 2" are how tools number pictures.
fn Mentions.are_convincing(self, namer: Namer) -> Bool {
  if not @doubted.is_empty() { return false }
  if not @has_kit_name { return @others.is_empty() and not @words.is_empty() }
  if @words.is_empty() { return @others.is_empty() and not namer.start.is_empty() }
  @others.all(word => is_copy_number(word, :among_words))
}

fn Mentions.shot(self, namer: Namer) -> Shot? {
  may_be_short = @are_convincing(namer)
  if not may_be_short and @words.size < namer.settings.size { return none }
  if namer.shot_spelled(@words) is some(shot) { return shot }

  // They may be in another order, or have only some of the usual ones. Each has to count just once.
  var reading = Reading(), unused = copy @words
  for part in namer.parts {
    match part.setting.options.filter(option => @words.has(option.word)) {
      [] if may_be_short => reading.push(try part.usual)
      [option] => {
        unused.remove(try unused.find(option.word))
        reading.push(option.id)
      }
      else => return none
    }
  }

  // A page's title may repeat a word, but a name of her own that does is no shot's.
  if @is_hers and not unused.is_empty() { none } else { namer.shot_of(reading) }
}
