// Compares the files in her folder with the ones that the kit needs.
import unicode
import ./kit { OptionId, Setting }
import ./names { Namer }
import ./shots { Shot }
import ./words { slug }

// What a file that has none of the kit's names seems to be, going by the words in its name.
pub type Guess = unknown | impossible | misnamed(name: Text) | second_copy(name: Text)

pub data Stray { key name: Text, guess: Guess }

// `missing` has those of the wanted shots that have no file.
pub data Audit { found: List<Shot>, missing: List<Shot>, strays: List<Stray> }

// A name has to be exactly right, since a web server would mind even its case.
pub fn audit(namer: Namer, required: [Shot], wanted: [Shot], files: [Text]) -> Audit {
  by_name = Map.of(required, shot => (unicode.nfc(namer.name(shot)), shot))
  listed = Set.of(files)
  found = listed.filter_map(name => by_name.get(name))
  (present, possible) = (Set.of(found), Set.of(required))
  strays = listed.keys().filter(name => not by_name.has(name)).map(name => {
    shot = resembled_shot(namer, name) else return Stray { name, guess: :unknown }
    if not possible.has(shot) { return Stray { name, guess: :impossible } }
    right = namer.name(shot)
    Stray { name, guess: if present.has(shot) { :second_copy(right) } else { :misnamed(right) } }
  })

  Audit { missing: wanted.filter(shot => not present.has(shot)), found, strays }
}

fn resembled_shot(namer: Namer, name: Str) -> Shot? {
  // The kit's own name may have an option's word in it, as "Dark Matter" does.
  spelled = slug(name)
  words = "-{spelled.strip_prefix(namer.start.replace("_", "-")) else spelled}-"
  var shot = Shot()
  for setting in namer.settings { shot.push(try mentioned_option(setting, words)) }
  shot
}

// "phone-landscape" mentions "phone" too, so the longest wins. Two unrelated ones settle nothing.
fn mentioned_option(setting: Setting, words: Str) -> OptionId? {
  mentioned = setting.options.filter(option => words.contains("-{option.word}-"))
  longest = try mentioned.max_by(option => option.word.size)
  if mentioned.all(option => longest.word.contains(option.word)) { longest.id } else { none }
}
