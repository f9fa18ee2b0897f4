// What she has said of her folder, and how its pictures would be named. This is kept while she's on
// another screen, and none of it is saved.
import ./audit { audit }
import ./listed { sort_out }
import ./listing { file_names, written_names }
import ./matching { LeftOut, Matching }
import ./session
import ./shots { is_ruled_out }

pub var pasted = ""

pub live files = file_names(@pasted)
pub live wanted = session.standing.wanted(session.outset.goal)
pub live checked = audit(session.namer, session.required, @wanted, @files)

live captured = session.progress.captured().keys().filter(shot => session.namer.has(shot))
live retakes = session.outset.retakes.filter(shot => not is_ruled_out(session.kit, shot))

live listed = if @checked.strays.is_empty() {
  []
} else {
  hidden = @captured.filter(shot => is_ruled_out(session.kit, shot))
  sort_out(session.namer, session.naming.format, hidden, written_names(@pasted), @checked)
}

pub live matched = Matching(@listed, @captured, @retakes, LeftOut {})
pub live rows = @matched.rows(session.kit)

pub fn paste(text: Str) { @pasted = text }
