// The page can't tell whether an edit corrects her captured shots or replaces them, so it asks.
import icons { Icon }
import extra/data_table
import widgets/dialog
import ../pending
import ../renames { Question, Rename }
import ../script { Script }
import ../session
import ../wording
import ./script_offer { ScriptOffer }

pub view RenameDialogs() {
  if pending.question is some(question) { <QuestionDialog question={question}/> }
  if not session.to_rename.is_empty() { <ListDialog renames={session.to_rename}/> }
}

view QuestionDialog(question: Question) {
  <dialog.AlertDialog
    aria-label="File names would change"
    class="renaming"
    on.close={session.cancel_edit()}
  >
    <h2>
      "This changes the file name of {question.renames.size.with_noun("captured shot", "captured shots")}"
    </h2>
    if question.renames.first() is some(rename) {
      <p>
        if question.renames.size > 1 { "For example, " }
        <code>{rename.from}</code>" becomes "<code>{rename.to}</code>"."
      </p>
    }
    if question.clash is some(name) {
      <p class="alert warning">
        <span>
          "You can't keep them, since another shot would get the name of your file "
          <code>{name}</code>"."
        </span>
      </p>
    } else {
      <p>"If you keep them, they stay ticked, and you'll get a list of the files to rename."</p>
      if question.added is some(setting) {
        <p>
          "That means that your captured and skipped shots had "
          <b>"{wording.title(setting)}: {setting.options[0].label}"</b>"."
        </p>
      }
    }
    <footer>
      // The Enter that ended her edit may still be down, and mustn't choose for her.
      <button autofocus on.click={session.cancel_edit()}>"Cancel"</button>
      <button on.click={session.answer(keeps: false)}>"Take them again"</button>
      if question.clash is none {
        <button on.click={session.answer(keeps: true)}>"Keep them"</button>
      }
    </footer>
  </dialog.AlertDialog>
}

view ListDialog(renames: List<Rename>) {
  var copy_notice = ""

  live verb = if Script.of(renames) is none { "Convert" } else { "Rename" }
  live columns = [data_table.column("from", "Old name"), data_table.column("to", "New name")]
  live table = data_table.table(renames, rename => rename.from, @columns, is_paged: false)

  action copy_list() {
    restart if running

    lines = renames.map(rename => "{rename.from}\t{rename.to}\n")
    @copy_notice = if await Clipboard.write(lines.join("")) {
      "Copied"
    } else {
      "This browser wouldn't copy the list. Select it and copy it yourself."
    }
  }

  <dialog.AlertDialog
    aria-label="Files to rename"
    class="renaming listed"
    on.close={session.dismiss_renames()}
  >
    <h2>"{@verb} {renames.size.with_noun("file", "files")} in your folder"</h2>
    <data_table.Table table={@table} label="Old and new names" style.max-height="40vh">
      view cell(rename, field) {
        <span class="name">{@table.cell_text(rename, field)}</span>
      }
    </data_table.Table>
    <div class="offer"><ScriptOffer renames={renames}/></div>
    <footer>
      <p class="muted" role="status">{@copy_notice}</p>
      <button on.click={session.dismiss_renames()}>"Done"</button>
      <button class="primary" autofocus on.click={copy_list()}>
        <Icon name={icons.clipboard}/>"Copy the list"
      </button>
    </footer>
  </dialog.AlertDialog>
}
