// Every shot in a table, from which she can take one again or download the list.
import browser
import icons { Icon }
import extra/data_table { DataTable, FilterOption }
import ../session
import ../shot_list { Row, Status, rows, to_csv }
import ../wording
import ./buttons { OnceButton }

pub view ShotTable() {
  live listed = rows(session.namer, session.progress, session.required, session.run)
  live table = data_table.table(@listed, row => row.file_name, columns())

  <section class="panel">
    <h2>"Every shot"</h2>
    <DataTable table={@table} label="Shots">
      view cell(row, field) {
        match field {
          "status" => <span
            class="badge"
            class.success={row.status == :captured}
            class.warning={row.status == :skipped}
            class.hue-1={row.status == :to_take}
          >
            {row.status.label}
          </span>
          "file_name" => <span class="file">{row.file_name}</span>
          "actions" => <PutBack row={row}/>
          "step" => "{@table.cell_text(row, field)}"
          else => if field.to_int() is some(at) { {row.labels.get(at) else ""} }
        }
      }
      view buttons() {
        <button
          on.click={Files.download(
            File([to_csv(session.kit, @table.matching_rows())], "shots.csv")
          )}
        >
          <Icon name={icons.download}/>"Download CSV"
        </button>
      }
    </DataTable>
  </section>
}

// A setting's column is named by its position.
fn columns() -> List<data_table.Column> {
  statuses = Status.all.map(status => FilterOption { value: status.name, label: status.label })
  var all = [
    data_table.column("step", "Step"),
    data_table.column("status", "Status", options: statuses),
  ].list()
  for at, setting in session.kit.settings {
    all.push(
      data_table.column("{at}", wording.title(setting), cell_class: "wide-only", has_data: false)
    )
  }

  all + [
    data_table.column("file_name", "File name", also_shows: ["labels"]),
    data_table.actions_column("Actions", 120),
  ]
}

view PutBack(row: Row) {
  if row.status is not (:captured | :skipped) { return }

  verb = if row.status == :captured { "Retake" } else { "Bring back" }

  <OnceButton
    class="small"
    aria-label="{verb} {row.file_name}"
    on.press={session.put_back([row.shot])}
  >
    {verb}
  </OnceButton>
}
