// What she has said of her folder, and how its pictures would be named. This is kept while she's on
// another screen, and none of it is saved.
import unicode
import ./audit { audit }
import ./listed { sort_out }
import ./listing { file_names, written_names }
import ./matching { LeftOut, Matching }
import ./renames { Design, Renaming }
import ./session
import ./shots { Shot, is_ruled_out }

pub var pasted = ""

// The files that she dropped or chose, by name, until she changes their listing by hand.
pub var dropped = Map<Text, File>()

var left_files = Set<Text>()

// These are kept with the design that they were shots of, so that they can follow an edit.
var left_shots: (Design, Set<Shot>)? = none

pub live left_out = LeftOut {
  files: @left_files,
  shots: if @left_shots is some((design, shots)) {
    Renaming(design, session.project.design()).all_carried(shots)
  } else {
    Set()
  },
}

pub live files = file_names(@pasted)
pub live wanted = session.standing.wanted(session.outset.goal)
pub live checked = audit(session.namer, session.required, @wanted, @files)

live captured = session.progress.captured().keys().filter(shot => session.namer.has(shot))
live retakes = session.outset.retakes.filter(shot => not is_ruled_out(session.kit, shot))

// A listing doesn't always show where a name begins and ends, but a dropped file's is known.
live disk_names = if @dropped.is_empty() {
  written_names(@pasted)
} else {
  @dropped.keys().filter(name => not name.starts_with(".") and not file_names(name).is_empty())
}

live disk_checked = {
  names = @disk_names.map(name => unicode.nfc(name))
  if names == @files { @checked } else { audit(session.namer, session.required, [], names) }
}

live listed = if @disk_checked.strays.is_empty() {
  []
} else {
  hidden = @captured.filter(shot => is_ruled_out(session.kit, shot))
  sort_out(session.namer, session.naming.format, hidden, @disk_names, @disk_checked)
}

pub live matched = Matching(@listed, @captured, @retakes, @left_out)
pub live rows = @matched.rows(session.kit)

pub live has_pairing =
  not @rows.is_empty() or not @left_out.files.is_empty() or not @left_out.shots.is_empty()

pub fn paste(text: Str) {
  if text != @pasted { put_all_back() }
  @pasted = text
  @dropped.clear()
}

pub fn drop(chosen: List<File>) {
  paste(chosen.map(file => Files.name(file)).join("\n"))
  for file in chosen { @dropped[Files.name(file)] = file }
}

// These two leave out what the table has in the rows from `start` up to `end`.
pub fn leave_out_files(start: Int, end: Int) {
  @left_files.extend(@rows[start..end].filter_map(row => row.file))
}

pub fn leave_out_shots(start: Int, end: Int) {
  set_left_shots(@left_out.shots.union(Set.of(@rows[start..end].filter_map(row => row.shot))))
}

pub fn put_file_back(name: Str) { @left_files.retain(other => other != name) }

pub fn put_shot_back(shot: Shot) {
  set_left_shots(@left_out.shots.filter(other => other != shot))
}

pub fn put_all_back() { (@left_files, @left_shots) = (Set(), none) }

fn set_left_shots(shots: Set<Shot>) { @left_shots = (session.project.design(), shots) }
