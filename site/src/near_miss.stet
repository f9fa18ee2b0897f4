// Which shot a file was meant to be.
import ./kinds { Kind }
import ./marks { ends_in_bare_number, is_number }
import ./mentions { Mentions }
import ./names { Namer, format_of }
import ./shots { Shot }
import ./spelling { spelled_words }
import ./words { Word }

// There are three ways to guess, and the surest that has an answer decides.
pub fn guess(namer: Namer, name: Str) -> Kind {
  if format_of(name) is none { return :unknown }
  stem = name.cut_last('.').0
  by_spelling(namer, stem)
    else by_mentions(namer, stem)
    else by_inner_name(namer, stem)
    else :unknown
}

// The whole name is a shot's, apart from marks. This comes first since it knows each word's place.
// Read a word at a time, a mark or the kit's earlier name could be taken for an option.
fn by_spelling(namer: Namer, stem: Str) -> Kind? {
  shot = shot_with(namer, try spelled_words(namer, stem))
  if ends_in_bare_number(stem) {
    // "shop_ipad 17" may be a copy of shop_ipad.png, or the shot that has 17.
    mentions = Mentions(namer, stem)
    if mentions.has_only_kit_words(namer)
        and mentions.shot(namer) is some(other)
        and other != shot {
      return :unclear
    }
  }

  :misnamed(shot)
}

// The name has a shot's words, in any case or order. This still weighs every word that's there.
fn by_mentions(namer: Namer, stem: Str) -> Kind? {
  mentions = Mentions(namer, stem)
  if mentions.shot(namer) is some(shot) { return :misnamed(shot) }
  if mentions.has_only_kit_words(namer) { :unclear } else { none }
}

// A shot's full name stands among other words, as in "old shop_on_off". This comes last since it
// ignores those, though they might be options.
fn by_inner_name(namer: Namer, stem: Str) -> Kind? {
  inner = stem.split(' ')
    .filter(part => part.has('_') and not is_number(part.replace("_", "")))
    .filter_map(part => spelled_words(namer, part))
  match inner.filter(words => words.size == namer.settings.size) {
    [] => none
    [words] => :misnamed(shot_with(namer, words))
    else => :unclear
  }
}

fn shot_with(namer: Namer, words: [Word]) -> Shot {
  namer.shot_spelled(words) else panic("they were found to spell one")
}
