// Her pictures beside the shots that they're taken to show, and the script that names them.
import fields
import extra/data_table
import extra/zoomable { Zoomable }
import widgets/dialog
import ../folder
import ../matching { Row }
import ../sequence { Basis }
import ../session
import ../shots { Shot, is_ruled_out }
import ../wording
import ./buttons { OnceButton }
import ./script_offer { ScriptOffer }

pub view PairingPanel() {
  live renames = folder.matched.renames(session.kit, session.namer)
  live picture_count = folder.matched.pictures.names.size

  <section id="pairing" class="panel pairing" tabindex="-1">
    <hgroup>
      <h2>"Name your pictures"</h2>
      if @picture_count > 0 {
        <p>
          <b class="basis">
            {basis_sentence(folder.matched.pictures.basis, folder.matched.pictures.is_in_doubt)}
          </b>
          " The shots are in the order that you ticked them. The page can't recognize a picture, so check the pairs."
        </p>
      }
    </hgroup>
    <div class="outcome" role="status">
      if folder.matched.pictures.is_in_doubt {
        <p class="alert warning doubt">
          "The order of the pictures is in doubt, since the page can't be sure of the time in every name. Check each pair before you run the script."
        </p>
      }
      if folder.matched.counts_differ() {
        <p class="alert warning">
          "You have {@picture_count.with_noun("picture", "pictures")} for {folder.matched.waiting.size.with_noun("shot", "shots")}, so there's no script yet. Leave out files or shots until they match."
        </p>
      } else if @renames.is_empty() {
        <p>"There's nothing to rename."</p>
      }
    </div>
    if folder.matched.has_spare_pictures() { <Retaken/> }
    if not folder.rows.is_empty() { <Pairs/> }
    <LeftOutList/>
    if not @renames.is_empty() { <ScriptOffer renames={@renames}/> }
  </section>
}

table basis_sentence(basis: Basis, is_in_doubt: Bool) -> Str {
  :time    | false => "The pictures go by the time in their names."
  :time    | true  => "The order of the pictures is a guess."
  :number  | _     => "The pictures go by the number in their names."
  :listing | _     => "The pictures keep the listing's order."
}

view Retaken() {
  if folder.matched.retaken.is_empty() { return }

  <p>
    "You retook these shots, and their files are listed. If one is the old version, move it out of the folder first, and list the folder again."
  </p>
  <ul class="names retaken" tabindex="0" aria-label="Retaken shots">
    for file in folder.matched.retaken key file.name row_height 24 {
      name = session.namer.name(file.shot() else panic("it's a retaken shot's"))
      <li>
        <code>{name}</code>
        if file.name != name { ", listed as " <code>{file.name}</code> }
      </li>
    }
  </ul>
}

data Line { at: Int, row: Row }

Line is fields.Fields

const columns: List<data_table.Column> = [
  data_table.column("file", "Old name", cell_class: "wrap", has_data: false),
  data_table.column("shot", "Shot", cell_class: "wrap", has_data: false),
  data_table.column("name", "New name", cell_class: "wrap", has_data: false),
]

view Pairs() {
  var enlarged: Text? = none

  live lines = List.filled_by(folder.rows.size, at => Line { at, row: folder.rows[at] })
  live table = data_table.table(@lines, line => "{line.at}", columns, is_paged: false)

  <data_table.Table table={@table} label="Pictures and their shots" style.max-height="70vh">
    view cell(line, field) {
      match field {
        "file" => <FileCell line={line} on.enlarge={@enlarged = value}/>
        "shot" => <ShotCell line={line}/>
        else => <NameCell row={line.row}/>
      }
    }
  </data_table.Table>
  if @enlarged is some(name) { <Enlarged name={name} on.close={@enlarged = none}/> }
}

view Enlarged(name: Text, on.close) {
  live row = folder.rows.first_where(row => row.file == name)

  file = folder.dropped.get(name) else return

  <dialog.Dialog aria-label="Enlarged picture" class="enlarged" on.close={on.close()}>
    <hgroup>
      <h2>
        if @row?.shot is some(shot) { {described(shot)} } else { "No shot is waiting" }
      </h2>
      <p class="name">{name}</p>
    </hgroup>
    <div class="frame"><Zoomable label={name} fills><img file={file} alt={name}/></Zoomable></div>
    <footer><button autofocus on.click={on.close()}>"Close"</button></footer>
  </dialog.Dialog>
}

view FileCell(line: Line, on.enlarge: Text) {
  if line.row.file is some(name) {
    <div class="pictured">
      if folder.dropped.get(name) is some(file) {
        <button class="plain thumbnail" aria-label="Enlarge {name}" on.click={on.enlarge(name)}>
          <img file={file} alt=""/>
        </button>
      }
      <div>
        <span class="name old">{name}</span>
        <LeaveOut
          at={line.at}
          noun="files"
          label={name}
          on.leave={folder.leave_out_files(value.0, value.1)}
        />
      </div>
    </div>
  } else {
    <span class="muted old">"No picture"</span>
  }
}

view ShotCell(line: Line) {
  if line.row.shot is some(shot) {
    <span class="shot" class.muted={line.row.status == :no_longer_needed}>{described(shot)}</span>
    <LeaveOut
      at={line.at}
      noun="shots"
      label="shot {line.at + 1}: {described(shot)}"
      on.leave={folder.leave_out_shots(value.0, value.1)}
    />
  } else {
    <span class="muted shot">"No shot is waiting"</span>
  }
}

// `on.leave` gets the range of rows.
view LeaveOut(at: Int, noun: Str, label: Str, on.leave: (Int, Int)) {
  <div class="leave">
    <OnceButton class="link" aria-label="Leave out {label}" on.press={on.leave((at, at + 1))}>
      "Leave out"
    </OnceButton>
    if at > 0 {
      <OnceButton
        class="link"
        aria-label="Leave out all {noun} before {label}"
        on.press={on.leave((0, at))}
      >
        "Leave out all {noun} before"
      </OnceButton>
    }
  </div>
}

view LeftOutList() {
  live count = folder.left_out.files.size + folder.left_out.shots.size

  if @count == 0 { return }

  <div class="row">
    <h3>"Left out: {@count.with_commas()}"</h3>
    <button class="small" on.click={folder.put_all_back()}>"Put them all back"</button>
  </div>
  <div class="names left-out" tabindex="0" role="group" aria-label="Left out">
    for name in folder.left_out.files.keys() row_height 24 {
      <PutBack label={name} on.press={folder.put_file_back(name)}/>
    }
    for shot in folder.left_out.shots.keys() key shot row_height 24 {
      <PutBack label={described(shot)} on.press={folder.put_shot_back(shot)}/>
    }
  </div>
}

view PutBack(label: Str, on.press) {
  <p>
    <OnceButton class="link" aria-label="Put back {label}" on.press={on.press()}>
      "Put back"
    </OnceButton>
    " "<span class="name">{label}</span>
  </p>
}

// An impossible combination never appears, even one that she has captured.
fn described(shot: Shot) -> Text {
  if is_ruled_out(session.kit, shot) { return "No longer needed" }
  wording.labels(session.kit, shot).join(", ")
}

view NameCell(row: Row) {
  if row.shot is some(shot) and row.status != :no_longer_needed {
    <span class="name new">{session.namer.name(shot)}</span>
    if row.status == :contested {
      <small class="warning contested">"Not renamed while another file resembles this shot"</small>
    }
  } else {
    <span class="muted new">"Not renamed"</span>
  }
}
