// Which options a file's name mentions, read a word at a time. A name that doesn't mention a
// setting may be a short one, but it may as well be a screenshot tool's, or have an option that's
// misspelled or gone. So every word of such a name has to be accounted for.
import ./marks { is_copy_number, is_mark, is_number, without_bracketed_copy_numbers }
import ./names { Namer }
import ./outline { Term, as_one_word, begins_with_word, first_run, outline, terms }
import ./readings { Reading }
import ./shots { Shot }
import ./spelling { is_earlier_name }
import ./words { Word, slug }

// What a file's name begins with. If the kit has no name, every file's begins with that.
type Opening = kit_name | earlier_name | neither

// `words` are options' words, and `others` are what nothing explains. `doubted` are options' words
// that may just be part of a date, a time or a counter.
pub type Mentions {
  opening: Opening,
  words: List<Word> = [],
  doubted: List<Word> = [],
  others: List<Text> = [],
}

pub fn Mentions.new(namer: Namer, name: Str) -> Mentions {
  stem = without_bracketed_copy_numbers(name)
  mentions = Mentions.read(namer, stem, finds_stamps: true)
  if mentions.opening != :kit_name or not mentions.others.any(word => word.has('.')) {
    return mentions
  }

  // Options can look like a time, as in "Shop-iPhone-15-17-24". Then they explain all of it.
  plain = Mentions.read(namer, stem, finds_stamps: false)
  unexplained = mentions.others + mentions.doubted
  if (plain.others + plain.doubted).all(word => unexplained.has(word)) { plain } else { mentions }
}

fn Mentions.read(namer: Namer, stem: Str, finds_stamps: Bool) -> Mentions {
  outlined = outline(stem, finds_stamps)
  known = words_within(namer, outlined)
  (opening, rest) = cut_opening(namer, outlined, known)
  excused = if opening == :kit_name { remark_words(stem, finds_stamps) } else { [] }

  var mentions = Mentions { opening }, context = Context(namer, opening, rest)
  for term in terms(rest, known) {
    if term.is_option and context.trusts(term.text) {
      mentions.words.push(term.text)
      context = context.after_option(term)
      continue
    }

    if term.is_option {
      mentions.doubted.push(term.text)
    } else if not (is_mark(term.text) or excused.has(term.text)) {
      mentions.others.push(term.text)
    }

    context = context.after_other_word(namer, term.text)
  }

  mentions
}

// A setting may have thousands of options, so just these are tried at each term.
fn words_within(namer: Namer, outlined: Str) -> List<Word> {
  whole = as_one_word(outlined)
  namer.settings.flat_map(setting => {
    setting.options.filter(option => whole.contains(option.word)).map(option => option.word)
  })
}

// Also returns what follows the opening.
fn cut_opening(namer: Namer, outlined: Str, known: [Word]) -> (Opening, Str) {
  kit_name = namer.start.first() else return (:kit_name, outlined)
  if begins_with_word(outlined, kit_name) { return (:kit_name, outlined[kit_name.size + 1..]) }
  first_part = outlined.cut('_').0
  if not is_earlier_name(as_one_word(first_part), known) { return (:neither, outlined) }
  (:earlier_name, outlined[first_part.size + 1..])
}

// What's added to "shop_home" after a space is a remark, as in "shop_home - Kopie". That may be the
// time that a Mac adds to a name that's taken, but any other number may be a tool's.
fn remark_words(stem: Str, finds_stamps: Bool) -> List<Word> {
  (head, some(remark)) = stem.cut(' ') else return []
  if not head.has('_') { return [] }
  terms(outline(remark, finds_stamps), [])
    .map(term => term.text)
    .filter(word => not is_number(word) or is_dotted_time(word))
}

fn is_dotted_time(word: Str) -> Bool {
  word.has('.') and word.split('.').all(part => is_number(part) and part.size <= 2)
}

// What came before a term. A name `is_orderly` while it has had nothing but the kit's name, options
// and settings' names. A term `follows_stamp` if only short words part it from a date or a time.
type Context { is_orderly: Bool, follows_stamp: Bool }

// If the kit has no name, something other than a number has to come first.
fn Context.new(namer: Namer, opening: Opening, rest: Str) -> Context {
  begins_with_counter = namer.start.is_empty() and is_number(first_run(rest))
  Context { is_orderly: opening == :kit_name and not begins_with_counter, follows_stamp: false }
}

// Only an orderly name can have an option that might be a tool's number, or part of its stamp.
fn Context.trusts(self, word: Str) -> Bool {
  @is_orderly or not (is_number(word) or @is_in_stamp(word))
}

// Such as "at" or "PM".
fn Context.is_in_stamp(self, word: Str) -> Bool { @follows_stamp and word.char_count() <= 2 }

// "copy 2" counts copies, even in a kit that has those options.
fn Context.after_option(self, term: Term) -> Context {
  may_count_copies = term.text == "copy" and not term.ends_part
  Context { is_orderly: @is_orderly and not may_count_copies, follows_stamp: false }
}

fn Context.after_other_word(self, namer: Namer, word: Str) -> Context {
  Context {
    is_orderly: @is_orderly and names_a_setting(namer, word),
    follows_stamp: @is_in_stamp(word) or word.has('.') or (is_number(word) and word.size >= 5),
  }
}

fn names_a_setting(namer: Namer, word: Str) -> Bool {
  namer.settings.any(setting => slug(setting.name).split('-').any(part => part == word))
}

// Whether it has the kit's name, which needn't come first, and some options' words, and nothing
// unexplained but a copy's number. No tool gives such a name.
pub fn Mentions.has_only_kit_words(self, namer: Namer) -> Bool {
  unexplained = @others.filter(word => not is_copy_number(word, :among_words))
  not @words.is_empty() and match @opening {
    :kit_name => unexplained.is_empty()
    :earlier_name => false
    :neither => namer.start.any(word => word == unexplained.join("-"))
  }
}

// "shop_home-2" is a copy, but "shop_2", "IMG_2" and "Desktop - 2" are how tools number pictures.
fn Mentions.may_be_short_name(self, namer: Namer) -> Bool {
  if not @doubted.is_empty() { return false }
  if @opening != :kit_name { return @others.is_empty() and not @words.is_empty() }
  if @words.is_empty() { return @others.is_empty() and not namer.start.is_empty() }
  @others.all(word => is_copy_number(word, :among_words))
}

pub fn Mentions.shot(self, namer: Namer) -> Shot? {
  may_be_short = @may_be_short_name(namer)
  if not may_be_short and @words.size < namer.settings.size { return none }
  if namer.shot_spelled(@words) is some(shot) { return shot }

  // They may be in another order, or have only some of the usual ones. Each has to count just once.
  var reading = Reading(), unused = copy @words
  for part in namer.parts {
    match part.setting.options.filter(option => @words.has(option.word)) {
      [] if may_be_short => reading.push(try part.usual)
      [option] => {
        unused.remove(try unused.find(option.word))
        reading.push(option.id)
      }
      else => return none
    }
  }

  // A page's title may repeat a word, but a name of her own that does is no shot's.
  if not unused.is_empty() and @has_only_kit_words(namer) { none } else { namer.shot_of(reading) }
}
