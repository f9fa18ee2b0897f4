// What Set up is waiting for, and what has to give way to it.
//
// One press can do two things. It ends the entry that she's typing, which may raise a question, and
// it works the control that's under it. The question's dialog comes too late to stop that.
//
// Views don't ask here. Whatever they do through `session`, `screens` or a `DialogButton` does.
import ./renames { Question }

// The edit that's waiting for her answer. Nothing has changed yet.
pub var question: Question? = none

// She has left a field of options by a press, and what she typed comes when she lets go.
var is_entry_ending = false

pub type Deed = change_project | open_dialog | change_screen | end_drag

pub fn allows(deed: Deed) -> Bool {
  match deed {
    // The question is about the project as it is, and mustn't be covered.
    :change_project | :open_dialog => @question is none

    // Leaving Set up would lose the entry, and so would a question about the drag.
    :change_screen | :end_drag => not @is_entry_ending
  }
}

// A question that's waiting is never replaced.
pub fn ask(find_question: fn() -> Question?) {
  if @question is none { @question = find_question() }
}

pub fn take_question() -> Question? { @question.take() }

pub fn mark_entry_ending(is_ending: Bool) { @is_entry_ending = is_ending }
