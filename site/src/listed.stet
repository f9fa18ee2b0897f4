// What each file in her folder is, when it comes to naming her pictures.
import unicode
import ./audit { Audit, listed_name, resembled_shot }
import ./names { Format, Namer, format_of }
import ./shots { Shot }

// A picture and a misnamed file have the kit's format. A `settled` file is some shot's too, but is
// left as it is: it has the right name, or is a second copy, in another format or impossible.
pub type Kind = picture | misnamed(Shot) | settled(Shot)

// `name` is spelled as it is on her disk, since a script has to find it there.
pub data Listed { name: Text, kind: Kind }

pub fn Listed.shot(self) -> Shot? {
  match @kind {
    :picture => none
    :misnamed(shot) | :settled(shot) => shot
  }
}

// `checked` is the check of these files, and `hidden` has the captured shots that a rule now hides.
// The pictures and the misnamed files stay in the listing's order.
pub fn sort_out(
  namer: Namer,
  format: Format,
  hidden: [Shot],
  files: [Text],
  checked: Audit,
) -> List<Listed> {
  claim every file in result {
    if file.kind is :picture | :misnamed(_) {
      files.has(file.name) and format_of(file.name) == format
    }
  }

  guesses = Map.of(checked.strays, stray => (stray.name, stray.guess))

  // These go by their exact names, and not by a guess.
  hidden_by_name = Map.of(hidden, shot => (listed_name(namer, shot), shot))

  var listed = checked.found.map(shot => Listed { name: namer.name(shot), kind: :settled(shot) })
  for name in Set.of(files) {
    composed = unicode.nfc(name)
    guess = guesses.get(composed) else continue
    has_format = format_of(name) == format
    if hidden_by_name.get(composed) is some(shot) {
      listed.push(Listed { name, kind: :settled(shot) })
    } else if guess is not (:unknown | :unclear) {
      shot = resembled_shot(namer, composed) else panic("that's how it got its guess")
      is_misnamed = has_format and guess is :misnamed(_)
      listed.push(Listed { name, kind: if is_misnamed { :misnamed(shot) } else { :settled(shot) } })
    } else if has_format and guess == :unknown {
      listed.push(Listed { name, kind: :picture })
    }
  }

  listed
}
