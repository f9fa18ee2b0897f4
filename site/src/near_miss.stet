// Which shot a file was meant to be, in a kit that has usual options. A name that doesn't mention a
// setting may be a short one, but it may as well be a screenshot tool's, or have an option that's
// misspelled or gone. So every word of it has to be accounted for.
import ./names { Namer, format_of }
import ./readings { Reading }
import ./shots { Shot }
import ./words { Word, slug }

// A file's name, taken apart. `words` are options' words, and `others` are what nothing explains.
pub data Mentions { has_kit_name: Bool, words: List<Word>, others: List<Text> }

pub fn Mentions.new(namer: Namer, name: Str) -> Mentions {
  stem = without_copy_number(name.cut_last('.').0)
  text = stem.split('_').map(part => "{slug(part)}_").join("")
  dashed = text.replace("_", "-")
  start = namer.start.map(word => "{word}-").join("")
  has_kit_name = dashed.starts_with(start)

  known = namer.settings.flat_map(setting => {
    setting.options.filter(option => dashed.contains(option.word)).map(option => option.word)
  })

  // What's added to "shop_home" after a space is a remark, as in "shop_home - Kopie".
  (head, tail) = stem.cut(' ')
  remark = slug(if has_kit_name and head.has('_') { tail else "" } else { "" })
  excused = remark.split('-').filter(word => not is_number(word))

  var mentions = Mentions { has_kit_name, words: [], others: [] }
  var at = if has_kit_name { start.size } else { earlier_name_size(text.cut('_').0, known) }
  while at < text.size {
    // "phone-landscape" is one word if it can be, but "phone_landscape" is two if it can be.
    longest = known
      .filter(word => dashed[at..].starts_with("{word}-"))
      .max_by(word => (word == text[at..].cut('_').0, word.size))
    word = longest else dashed[at..].cut('-').0
    if longest is some(found) {
      mentions.words.push(found)
    } else if not (word.is_empty() or is_mark(word) or excused.has(word)) {
      mentions.others.push(word)
    }

    at += word.size + 1
  }

  mentions
}

// A first part that has no option and no number may be a name that the kit once had.
fn earlier_name_size(first: Str, known: [Word]) -> Int {
  has_option = known.any(word => "-{first}-".contains("-{word}-"))
  if has_option or first.split('-').any(word => is_number(word)) { 0 } else { first.size + 1 }
}

fn without_copy_number(stem: Str) -> Str {
  (before, some(number)) = (stem.strip_suffix(")") else return stem).cut_last('(') else return stem
  if is_number(number) { before } else { stem }
}

fn is_number(word: Str) -> Bool {
  not word.is_empty() and word.bytes.all(byte => byte.is_digit())
}

// What people and tools add to a name that's otherwise right, which may be a second ending.
fn is_mark(word: Str) -> Bool {
  word is "copy" | "final"
    or is_number(word.strip_suffix("x") else "")
    or is_number(word.strip_prefix("v") else "")
    or format_of(".{word}") is not none
}

// "shop_home-2" is a copy, but "shop_2", "IMG_2" and "Desktop - 2" are how tools number pictures.
fn Mentions.are_convincing(self, namer: Namer) -> Bool {
  if not @has_kit_name {
    return @others.is_empty() and @words.any(word => not is_number(word))
  }

  if @words.is_empty() { return @others.is_empty() and not namer.start.is_empty() }
  @others.all(word => is_number(word) and word.size <= 2)
}

pub fn Mentions.shot(self, namer: Namer) -> Shot? {
  if not @are_convincing(namer) { return none }
  if namer.shot_spelled(@words) is some(shot) { return shot }

  // They may be in another order, or have only some of the usual ones. Each has to count just once.
  var reading = Reading(), unused = copy @words
  for part in namer.parts {
    match part.setting.options.filter(option => @words.has(option.word)) {
      [] => reading.push(try part.usual)
      [option] => {
        unused.remove(try unused.find(option.word))
        reading.push(option.id)
      }
      else => return none
    }
  }

  namer.shot_of(reading)
}
