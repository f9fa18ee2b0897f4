// What each file in her folder is, when it comes to naming her pictures.
import unicode
import ./audit { Audit, audit, listed_name }
import ./kinds { Kind, Listed }
import ./listing { Listing }
import ./names { Format, Namer, format_of }
import ./shots { Shot }

// `checked` is the folder check of this listing, and `hidden` has the captured shots that a rule
// now hides. The pictures and the misnamed files stay in the listing's order, and have their whole
// names. A file that's no picture and no shot's is dropped.
pub fn sort_out(
  namer: Namer,
  format: Format,
  required: [Shot],
  hidden: [Shot],
  listing: Listing,
  checked: Audit,
) -> List<Listed> {
  claim every file in result {
    if file.kind is :picture | :misnamed(_) {
      listing.whole_names.has(file.name) and format_of(file.name) == format
    }
  }

  // The check serves unless it cut a name short, since the whole one may be another kind of file.
  composed = listing.whole_names.map(name => unicode.nfc(name))
  whole = if composed == listing.names { checked } else { audit(namer, required, [], composed) }
  if whole.strays.is_empty() { return [] }
  kinds = Map.of(whole.strays, stray => (stray.name, stray.kind))

  // These go by their exact names, and not by a guess.
  hidden_by_name = Map.of(hidden, shot => (listed_name(namer, shot), shot))

  var listed = whole.found.map(shot => Listed { name: namer.name(shot), kind: :well_named(shot) })
  for name in Set.of(listing.whole_names) {
    key = unicode.nfc(name)
    kind = kinds.get(key) else continue
    if hidden_by_name.get(key) is some(shot) {
      listed.push(Listed { name, kind: :well_named(shot) })
    } else if minding_format(kind, has_format: format_of(name) == format) is some(minded) {
      listed.push(Listed { name, kind: minded })
    }
  }

  listed
}

fn minding_format(kind: Kind, has_format: Bool) -> Kind? {
  match kind {
    :unknown | :picture => if has_format { :picture } else { none }
    :unclear => none
    :misnamed(shot) if not has_format => :in_other_format(shot)
    else => kind
  }
}
