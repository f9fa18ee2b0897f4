// The page's state: the saved project, what follows from it, and the ways to change it.
import storage
import extra/undo
import widgets/toasts
import ./checklist { Checklist }
import ./kit { Kit, OptionId, Rule, SettingId }
import ./losses { losses }
import ./names { Namer, Naming }
import ./pending
import ./plan { Goal, plan }
import ./project { Project, example_project }
import ./renames { Design, Rename, question }
import ./run { Run }
import ./shots { Obstacle, Shot }
import ./switches { Switch, switches, withdrawn }
import ./timing { Timing }
import ./wording

live saved =
  storage.slot("project", example_project(), area: :unsent, on.outside_change: yield_to_other_tab())

var history = undo.History<Project>.new(max_steps: 50)

// The files of the shots that she has just kept, until she closes their list.
pub var to_rename: List<Rename> = []

// Undo would erase what another tab has done, and so would an edit that was begun before it.
fn yield_to_other_tab() {
  @history.clear()
  cancel_edit()
}

// Each part has a live value of its own, so that a capture doesn't make the page plan again.
pub live project = @saved.value
pub live kit = @project.kit
pub live naming = @project.naming
pub live progress = @project.progress
pub live outset = @progress.outset
pub live is_unreadable = @saved.is_unreadable
pub live can_undo = @history.can_undo()

pub type Readiness = ready(Checklist) | blocked(Obstacle)

pub live readiness = Readiness.ready(Checklist(@kit)) catch obstacle { Readiness.blocked(obstacle) }
pub live namer = Namer(@kit, @naming)
pub live timing = Timing(@kit, @progress.setup)

live route = if @readiness is :ready(checklist) { plan(checklist, @outset) } else { [] }

pub live standing = if @readiness is :ready(checklist) {
  Run(checklist, @progress, @route)
} else {
  Run.empty()
}

pub live required = if @readiness is :ready(checklist) { checklist.shots } else { [] }
pub live queue = @standing.queue
pub live captured = @standing.captured
pub live skipped = @standing.skipped
pub live run = @standing.shots()
pub live uncovered = if @readiness is :ready(checklist) { checklist.uncovered(@run) } else { [] }

// The switches that she's being told to make.
pub live told = if @queue.first() is some(shot) {
  switches(@kit, @progress.setup, shot)
} else {
  []
}

// Makes a change as one step that Undo can take back. Every change but Undo comes through here.
fn record(make_change: pure fn(edit Project)) {
  if not pending.allows(:change_project) { return }
  before = copy @saved.value
  @saved.change(make_change)

  // `==` ignores the order of her ticks, which her pictures are named by.
  if @saved.value != before or @progress.captured().keys() != before.progress.captured().keys() {
    @history.record(before)
  }
}

// She may be partway through her switches, so a setting becomes unknown if the change withdraws its
// switch. That comes after the new route is planned, and so doesn't change which shot is next.
fn change(make_change: pure fn(edit Project), believed: SettingId? = none) {
  begun = @told.filter(switch => believed != switch.setting)
  record(make_change)
  doubtful = withdrawn(begun, @told)
  if not doubtful.is_empty() { @saved.change(it => it.abandon(doubtful)) }
}

// Makes a change that leaves the shot that's up, even if some of its switches are asked for again.
fn interrupt(make_change: pure fn(edit Project)) {
  begun = copy @told
  record(it => {
    make_change(edit it)
    it.abandon(begun)
  })
}

pub fn take_back() {
  if not pending.allows(:change_project) { return }
  var earlier = copy @saved.value
  if not @history.undo(edit earlier) { return }
  var restored = earlier.restored(@project)
  restored.abandon(@told)
  @saved.set(restored)
}

pub fn open(opened: Project) { change(it => it = copy opened) }

pub fn start_over() { interrupt(it => it.progress.start_over()) }

pub fn edit_kit(make_change: fn(edit Kit)) {
  var edited = @project.design()
  make_change(edit edited.kit)
  propose(edited)
}

pub fn remove_rule(rule: Rule) { edit_kit(it => it.remove_rule(rule)) }

pub fn edit_naming(make_change: fn(edit Naming)) {
  var edited = @project.design()
  make_change(edit edited.naming)
  propose(edited)
}

// A drag ends as she lets go, just before any entry that its press ended. The entry goes first.
pub action reorder_parts(order: List<SettingId>) {
  queue if running

  await until pending.allows(:end_drag)
  edit_naming(naming => naming.order = copy order)
}

fn propose(edited: Design) {
  pending.ask(() => question(@project.design(), edited, @progress.captured()))
  if pending.question is none { revise(edited, keeps: false) }
}

pub fn answer(keeps: Bool) {
  answered = pending.take_question() else return
  revise(answered.edited, keeps)
  if keeps { @to_rename = answered.renames }
}

pub fn dismiss_renames() { @to_rename.clear() }

pub fn cancel_edit() { _ = pending.take_question() }

// Every edit comes through here, so none can cost her a rule without a word.
fn revise(edited: Design, keeps: Bool) {
  (rules, begun) = (copy @kit.rules, copy @told)
  change(it => it.revise(edited, begun, keeps))
  if losses(rules, @kit) is some(lost) { toasts.show(wording.losses(lost)) }
}

pub fn choose_goal(goal: Goal) { change(it => it.progress.choose_goal(goal)) }

pub fn capture(shot: Shot) { record(it => it.progress.capture(it.kit, shot)) }

pub fn correct(setting: SettingId, option: OptionId?) {
  change(it => it.progress.correct(setting, option), believed: setting)
}

pub fn skip(shots: List<Shot>, made: List<Switch>) { record(it => it.progress.skip(shots, made)) }

pub fn bring_back() {
  shots = copy @skipped
  interrupt(it => it.progress.put_back(shots))
}

pub fn put_back(shots: List<Shot>) { change(it => it.progress.put_back(shots)) }

pub fn mark_captured(shots: List<Shot>) { change(it => it.progress.mark_captured(shots)) }
