// What each file in her folder is, when it comes to naming her pictures.
import unicode
import ./audit { Audit, listed_name }
import ./kinds { Kind, Listed }
import ./names { Format, Namer, format_of }
import ./shots { Shot }

// `checked` is the check of these files, and `hidden` has the captured shots that a rule now hides.
// The pictures and the misnamed files stay in the listing's order, and are spelled as `files` has
// them, since a script has to find them on her disk. A file that's no shot's or picture is dropped.
pub fn sort_out(
  namer: Namer,
  format: Format,
  hidden: [Shot],
  files: [Text],
  checked: Audit,
) -> List<Listed> {
  claim every file in result {
    if file.kind is :picture | :misnamed(_) {
      files.has(file.name) and format_of(file.name) == format
    }
  }

  kinds = Map.of(checked.strays, stray => (stray.name, stray.kind))

  // These go by their exact names, and not by a guess.
  hidden_by_name = Map.of(hidden, shot => (listed_name(namer, shot), shot))

  var listed = checked.found.map(shot => Listed { name: namer.name(shot), kind: :well_named(shot) })
  for name in Set.of(files) {
    composed = unicode.nfc(name)
    kind = kinds.get(composed) else continue
    if hidden_by_name.get(composed) is some(shot) {
      listed.push(Listed { name, kind: :well_named(shot) })
    } else if minding_format(kind, has_format: format_of(name) == format) is some(minded) {
      listed.push(Listed { name, kind: minded })
    }
  }

  listed
}

fn minding_format(kind: Kind, has_format: Bool) -> Kind? {
  match kind {
    :unknown | :picture => if has_format { :picture } else { none }
    :unclear => none
    :misnamed(shot) if not has_format => :in_other_format(shot)
    else => kind
  }
}
