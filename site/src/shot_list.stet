// The checklist as rows, with one for every required shot.
import csv
import fields
import ./kit { Kit }
import ./names { Namer }
import ./progress { Progress }
import ./shots { Shot }
import ./wording

pub table Status | label: Str {
  to_take        | "To take"
  captured       | "Captured"
  skipped        | "Skipped"
  left_out       | "Not in this run"
}

// `step` is the shot's place in the run, if it has one.
pub data Row { step: Int?, status: Status, file_name: Text, labels: List<Text>, shot: Shot }

pub Row is fields.Fields

// The run comes first, in its order.
pub fn rows(namer: Namer, progress: Progress, required: [Shot], run: [Shot]) -> List<Row> {
  steps = Set.of(run)
  all = required.map(shot => {
    step = steps.position(shot).map(index => index + 1)
    Row {
      step,
      status: status_of(progress, shot, is_in_run: step is not none),
      file_name: namer.name(shot),
      labels: List.filled_by(shot.size, at => namer.settings[at].option(shot[at]).label),
      shot,
    }
  })

  all.sorted_by(row => row.step else run.size + 1)
}

fn status_of(progress: Progress, shot: Shot, is_in_run: Bool) -> Status {
  if progress.has_captured(shot) { return :captured }
  if progress.has_skipped(shot) { return :skipped }
  if is_in_run { :to_take } else { :left_out }
}

pub fn to_csv(kit: Kit, listed: [Row]) -> Text {
  var writer = csv.Writer.for_people(',')
  writer.write_row(["Step", "Status", "File name"] + kit.settings.map(wording.title))
  for row in listed {
    step = row.step.map(number => "{number}") else ""
    writer.write_row([step, row.status.label, row.file_name] + row.labels)
  }

  // Excel needs this mark to read the file as UTF-8.
  "\u{feff}{writer.take_text()}"
}
