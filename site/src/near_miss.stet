// Which shot a file was meant to be. A name that doesn't mention a setting may be a short one, but
// it may as well be a screenshot tool's, or have an option that's misspelled or gone. So every word
// of such a name has to be accounted for.
import ./names { Namer, format_of }
import ./readings { Reading }
import ./shots { Shot }
import ./spelling { is_earlier_name, is_mark, is_number, spelled_words }
import ./words { Word, slug }

// An `unclear` name is made of the kit's words, so no tool gave it, but it spells no single shot.
pub type Likeness = unlike | unclear | like(Shot)

pub fn likeness(namer: Namer, name: Str) -> Likeness {
  if format_of(name) is none { return :unlike }
  stem = name.cut_last('.').0
  if spelled_words(namer, stem) is some(words) { return spelled(namer, words) }

  mentions = Mentions(namer, stem)
  if mentions.shot(namer) is some(shot) { return :like(shot) }
  if mentions.is_hers { return :unclear }

  // A shot's full name may stand among other words, as in "old shop_on_off".
  inner =
    stem.split(' ').filter(part => part.has('_')).filter_map(part => spelled_words(namer, part))
  match inner.filter(words => words.size == namer.settings.size) {
    [] => :unlike
    [words] => spelled(namer, words)
    else => :unclear
  }
}

fn spelled(namer: Namer, words: [Word]) -> Likeness {
  :like(namer.shot_spelled(words) else panic("they were found to spell one"))
}

// A file's name, taken apart. `words` are options' words, and `others` are what nothing explains.
// It `is_hers` if it has the kit's name and some words, and otherwise at most a copy's number.
data Mentions { has_kit_name: Bool, words: List<Word>, others: List<Text>, is_hers: Bool }

fn Mentions.new(namer: Namer, name: Str) -> Mentions {
  stem = without_copy_number(name)
  text = stem.split('_').map(part => "{slug(part)}_").join("")
  dashed = text.replace("_", "-")
  start = namer.start.map(word => "{word}-").join("")
  has_kit_name = dashed.starts_with(start)

  known = namer.settings.flat_map(setting => {
    setting.options.filter(option => dashed.contains(option.word)).map(option => option.word)
  })

  // What's added to "shop_home" after a space is a remark, as in "shop_home - Kopie".
  (head, tail) = stem.cut(' ')
  remark = slug(if has_kit_name and head.has('_') { tail else "" } else { "" })
  excused = remark.split('-').filter(word => not is_number(word))

  first = text.cut('_').0
  has_earlier_name = not has_kit_name and is_earlier_name(first, known)
  var words = List<Word>(), others = List<Text>()
  var at = if has_kit_name { start.size } else if has_earlier_name { first.size + 1 } else { 0 }
  while at < text.size {
    // "phone-landscape" is one word if it can be, but "phone_landscape" is two if it can be.
    longest = known
      .filter(word => dashed[at..].starts_with("{word}-"))
      .max_by(word => (word == text[at..].cut('_').0, word.size))
    word = longest else dashed[at..].cut('-').0
    if longest is some(found) {
      words.push(found)
    } else if not (word.is_empty() or is_mark(word) or excused.has(word)) {
      others.push(word)
    }

    at += word.size + 1
  }

  // The kit's name needn't come first.
  unexplained = others.filter(word => not is_copy_number(word)).map(word => "{word}-").join("")
  is_hers = not words.is_empty()
    and if has_kit_name {
      unexplained.is_empty()
    } else {
      not has_earlier_name and unexplained == start
    }

  Mentions { has_kit_name, words, others, is_hers }
}

fn without_copy_number(stem: Str) -> Str {
  (before, some(number)) = (stem.strip_suffix(")") else return stem).cut_last('(') else return stem
  if is_number(number) { before } else { stem }
}

fn is_copy_number(word: Str) -> Bool { is_number(word) and word.size <= 2 }

// "shop_home-2" is a copy, but "shop_2", "IMG_2" and "Desktop - 2" are how tools number pictures.
fn Mentions.are_convincing(self, namer: Namer) -> Bool {
  if not @has_kit_name {
    return @others.is_empty() and @words.any(word => not is_number(word))
  }

  if @words.is_empty() { return @others.is_empty() and not namer.start.is_empty() }
  @others.all(is_copy_number)
}

fn Mentions.shot(self, namer: Namer) -> Shot? {
  may_be_short = @are_convincing(namer)
  if not may_be_short and @words.size < namer.settings.size { return none }
  if namer.shot_spelled(@words) is some(shot) { return shot }

  // They may be in another order, or have only some of the usual ones. Each has to count just once.
  var reading = Reading(), unused = copy @words
  for part in namer.parts {
    match part.setting.options.filter(option => @words.has(option.word)) {
      [] if may_be_short => reading.push(try part.usual)
      [option] => {
        unused.remove(try unused.find(option.word))
        reading.push(option.id)
      }
      else => return none
    }
  }

  // A page's title may repeat a word, but a name of her own that does is no shot's.
  if @is_hers and not unused.is_empty() { none } else { namer.shot_of(reading) }
}
