// What she has said of her folder, and how its pictures would be named. This is kept while she's on
// another screen, and none of it is saved.
import ./audit { audit }
import ./listed { sort_out }
import ./listing { Listing }
import ./matching { LeftOut, Matching }
import ./renames { Design, Renaming }
import ./session
import ./shots { Shot, is_ruled_out }

pub var pasted = ""

// The files that she dropped or chose, by name, until she changes their listing by hand.
pub var dropped = Map<Text, File>()

var left_files = Set<Text>()

// These are kept with the design that they were shots of, so that they can follow an edit.
var left_shots: (Design, Set<Shot>)? = none

pub live left_out = LeftOut {
  files: @left_files,
  shots: if @left_shots is some((design, shots)) {
    Renaming(design, session.project.design()).all_carried(shots)
  } else {
    Set()
  },
}

pub live listing = if @dropped.is_empty() {
  Listing.of_text(@pasted)
} else {
  Listing.of_dropped(@dropped.keys())
}

pub live wanted = session.standing.wanted(session.outset.goal)
pub live checked = audit(session.namer, session.required, @wanted, @listing.names)

live captured = session.progress.captured().keys().filter(shot => session.namer.has(shot))
live hidden = @captured.filter(shot => is_ruled_out(session.kit, shot))
live retakes = session.outset.retakes.filter(shot => not is_ruled_out(session.kit, shot))

live listed =
  sort_out(session.namer, session.naming.format, session.required, @hidden, @listing, @checked)

pub live matched = Matching(@listed, @captured, @retakes, @left_out)
pub live rows = @matched.rows(session.kit)

pub live has_pairing =
  not @rows.is_empty() or not @left_out.files.is_empty() or not @left_out.shots.is_empty()

pub fn paste(text: Str) {
  if text != @pasted { put_all_back() }
  @pasted = text
  @dropped.clear()
}

pub fn drop(chosen: List<File>) {
  paste(chosen.map(file => Files.name(file)).join("\n"))
  for file in chosen { @dropped[Files.name(file)] = file }
}

// These two leave out what the table has in the rows from `start` up to `end`.
pub fn leave_out_files(start: Int, end: Int) {
  @left_files.extend(@rows[start..end].filter_map(row => row.file))
}

pub fn leave_out_shots(start: Int, end: Int) {
  set_left_shots(@left_out.shots.union(Set.of(@rows[start..end].filter_map(row => row.shot))))
}

pub fn put_file_back(name: Str) { @left_files.retain(other => other != name) }

pub fn put_shot_back(shot: Shot) {
  set_left_shots(@left_out.shots.filter(other => other != shot))
}

pub fn put_all_back() { (@left_files, @left_shots) = (Set(), none) }

fn set_left_shots(shots: Set<Shot>) { @left_shots = (session.project.design(), shots) }
