// The page can't tell whether an edit corrects her captured shots or replaces them, so it asks.
import widgets/dialog
import ../renames { Question }
import ../session

pub view RenameDialogs() {
  if session.asked is some(question) { <QuestionDialog question={question}/> }
}

view QuestionDialog(question: Question) {
  <dialog.AlertDialog
    aria-label="File names would change"
    class="renaming"
    on.close={session.cancel_edit()}
  >
    <h2>
      "This changes the file name of {question.renames.size.with_noun("captured shot", "captured shots")}"
    </h2>
    if question.renames.first() is some(rename) {
      <p>
        if question.renames.size > 1 { "For example, " }
        <code>{rename.from}</code>" becomes "<code>{rename.to}</code>"."
      </p>
    }
    if question.clash is some(name) {
      <p class="alert warning">
        <span>
          "You can't keep them, since another shot would get the name of your file "
          <code>{name}</code>"."
        </span>
      </p>
    } else {
      <p>"If you keep them, they stay ticked, and you'll get a list of the files to rename."</p>
    }
    <footer>
      // The Enter that ended her edit may still be down, and mustn't choose for her.
      <button autofocus on.click={session.cancel_edit()}>"Cancel"</button>
      <button on.click={session.answer(keeps: false)}>"Take them again"</button>
      if question.clash is none {
        <button on.click={session.answer(keeps: true)}>"Keep them"</button>
      }
    </footer>
  </dialog.AlertDialog>
}
