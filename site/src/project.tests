// Whole sessions, with every kind of step, against a plain model and a simulated device.
import json
import ./checklist { Checklist }
import ./kit { OptionId, Setting }
import ./model { Choice, Combination, Device, Model, is_showing }
import ./plan { Goal, plan }
import ./samples { Few, Pick, Sample, number_labels }
import ./shots { required_shots }
import ./switches { Switch, switches }

type Step =
  | capture(times: Few)
  | skip(made: Pick)
  | skip_option(setting: Pick, made: Pick)
  | put_back(Pick)
  | tick_off(Pick)
  | correct(option: Pick)
  | unsure(setting: Pick)
  | choose(Pick)
  | start_over
  | reopen
  | undo(times: Few)
  | add_option(setting: Pick, number: Few)
  | remove_option(Pick)
  | relabel(option: Pick, keeps: Bool)
  | add_setting(size: Few, keeps: Bool)
  | remove_setting(setting: Pick, keeps: Bool)
  | put_rule(boxes: List<Pick>)
  | remove_rule(Pick)

type Desk {
  project: Project,
  model: Model,
  device: Device = Map(),
  history: List<(Project, Model)> = [],
  settings_added: Int = 0,
}

test "whatever she does, the checklist is the model's, and the instructions suit her device" (
  sample: Sample,
  steps: List<Step>,
) {
  var desk = Desk(sample.kit())
  for step in steps {
    desk.perform(step)
    desk.compare()
  }
}

// Random steps seldom run this long, or follow a skip with each of the others.
test "any two steps can follow a skip" {
  steps: List<Step> = [
    :capture(2),
    :skip(1),
    :skip_option(1, 2),
    :put_back(0),
    :put_back(1),
    :tick_off(1),
    :correct(3),
    :unsure(0),
    :choose(1),
    :choose(2),
    :start_over,
    :reopen,
    :undo(1),
    :undo(2),
    :add_option(0, 1),
    :add_option(1, 4),
    :remove_option(0),
    :remove_option(3),
    :relabel(1, true),
    :relabel(0, false),
    :add_setting(1, true), :add_setting(2, false),
    :remove_setting(1, true), :remove_setting(3, true), :remove_setting(3, false),
    :put_rule([0, 1, 4]),
    :remove_rule(0),
  ]
  var kit = Kit()
  for size in [3, 2, 2] {
    add(edit kit, "Setting {kit.settings.size}", 10 * size, number_labels(size))
  }

  var desk = Desk(kit)
  for step in [
    Step.put_rule([0, 6]),
    :capture(1),
    :skip(1),
    each(steps),
    each(steps),
    :capture(4),
  ] {
    desk.perform(step)
    desk.compare()
  }
}

test "a usual option doesn't plan a new route, even if an old save skips a shot that has gone" {
  var project = example_project()
  project.progress.skip([[998, 999]], [])
  project.progress.capture(project.kit, required_shots(project.kit)[0])
  (before, states) = (copy project.progress, copy project.kit.settings[1])
  var edited = project.design()
  edited.naming.set_usual(states, states.options[1].id)
  project.revise(edited, [], keeps: false)
  expect project.progress == before and project.naming == edited.naming
}

fn Desk.new(kit: Kit) -> Desk {
  rows = kit.settings.map(setting => setting.options.map(option => choice_of(kit, option.id)))
  rules = kit.rules.map(rule => Set.of(combination_of(kit, rule.conditions.flatten())))
  Desk { project: Project { kit }, model: Model { rows, rules } }
}

fn Desk.compare(self) {
  (kit, progress) = (@project.kit, @project.progress)
  for setting in kit.settings {
    believed = progress.setup.get(setting.id) else continue
    expect setting.has(believed) and is_showing(@device, [choice_of(kit, believed)])
  }

  shots = required_shots(kit)
  expect shots.map(shot => combination_of(kit, shot)) == @model.needed()
  for shot in shots {
    is_taken = @model.taken.has(combination_of(kit, shot))
    expect progress.has_captured(shot) == is_taken
    expect progress.has_skipped(shot)
      == (@model.skipped.has(combination_of(kit, shot)) and not is_taken)
  }

  // Her pictures are named by this order, which takes in the shots that a rule hides.
  expect progress.captured().map(shot => combination_of(kit, shot)) == @model.taken.keys()

  (queue, owed) = (@queue().map(shot => combination_of(kit, shot)), @model.owed())
  expect Set.of(queue).size == queue.size and queue.all(combination => owed.has(combination))
  expect progress.outset.goal != :everything or queue.size == owed.size
}

fn Desk.queue(self) -> List<Shot> {
  checklist = Checklist(@project.kit) catch _ { return [] }
  @project.progress.queue(plan(checklist, @project.progress.outset))
}

fn Desk.perform(edit self, step: Step) {
  match step {
    :undo(times) => for _ in 0..times {
      (earlier, model) = @history.pop() else return
      @project = earlier.restored(@project)
      @model = model
    }
    :capture(times) => for _ in 0..times { @record(step) }
    else => @record(step)
  }
}

fn Desk.record(edit self, step: Step) {
  before = (copy @project, copy @model)
  @shoot(step)
  @mark(step)
  @edit_kit(step)
  if @project != before.0 { @history.push(before) }
}

// The steps that are about the shot that's up. She does just what she's told.
fn Desk.shoot(edit self, step: Step) {
  if step is not (:capture(_) | :skip(_) | :skip_option(_, _)) { return }
  kit = copy @project.kit
  shot = copy (@queue().first() else return)
  combination = combination_of(kit, shot)
  told = switches(kit, @project.progress.setup, shot)
  match step {
    :skip(made) => {
      @project.progress.skip([copy shot], @make(told.last_items(made % 4)))
      @model.skipped.add(combination)
    }
    :skip_option(setting, made) => {
      at = setting % shot.size
      shots = @project.progress.open_with(required_shots(kit), shot[at])
      switched = @make(told.first_items(made % 4))
      @project.progress.skip(shots, switched)
      @model.skipped.extend(@model.owed().filter(other => other.has(combination[at])))
    }
    else => {
      _ = @make(told)
      expect is_showing(@device, combination) and @model.taken.add(combination)
      @project.progress.capture(kit, shot)
    }
  }
}

fn Desk.make(edit self, made: [Switch]) -> List<Switch> {
  for switch in made {
    to = choice_of(@project.kit, switch.to)
    @device[to.setting] = to.number
  }

  made.list()
}

fn Desk.mark(edit self, step: Step) {
  kit = copy @project.kit
  shots = required_shots(kit)
  edit progress = @project.progress
  match step {
    :put_back(pick) => {
      shot = nth(shots.filter(it => progress.has_captured(it) or progress.has_skipped(it)), pick)
        else return
      progress.put_back([copy shot])
      @model.put_back(combination_of(kit, shot))
    }
    :tick_off(pick) => {
      shot = nth(shots, pick) else return
      progress.mark_captured([copy shot])
      @model.taken.add(combination_of(kit, shot))
    }
    :correct(pick) => {
      (setting, id) = nth_option(kit, pick)
      @device[setting.name] = choice_of(kit, id).number
      progress.correct(setting.id, id)
    }
    :unsure(pick) => {
      setting = kit.settings[pick % kit.settings.size]
      @device.swap_remove(setting.name)
      progress.correct(setting.id, none)
    }
    :choose(pick) =>
      progress.choose_goal([Goal.everything, :every_pair, :time_limit(pick + 1)][pick % 3])
    :start_over => {
      progress.start_over()
      @model = Model { rows: @model.rows, rules: @model.rules }
    }
    else => {}
  }
}

// She types an option again as readily as a new one. No setting is left with none.
fn Desk.edit_kit(edit self, step: Step) {
  kit = copy @project.kit
  match step {
    :reopen => {
      @project = json.decode<Project>(json.encode(@project)).reopened()
      @device.clear()
    }
    :add_option(pick, number) => {
      at = pick % kit.settings.size
      choice = Choice { setting: kit.settings[at].name, number: number - 1 }
      if @model.rows[at].has(choice) { return }
      labels = kit.settings[at].options.map(it => it.label) + ["{choice.number}"]
      @revise(it => it.set_options(kit.settings[at].id, labels))
      @model.rows[at].push(choice)
    }
    :remove_option(pick) => {
      (setting, id) = nth_option(kit, pick)
      labels = setting.options.filter(it => it.id != id).map(it => it.label)
      if labels.is_empty() { return }
      @revise(it => it.set_options(setting.id, labels))
      @model.remove(choice_of(kit, id))
    }
    :relabel(pick, keeps) => {
      (setting, id) = nth_option(kit, pick)
      labels = setting.options.map(it => if it.id == id { "{it.label} again" } else { it.label })
      @revise(it => it.set_options(setting.id, labels), keeps)
      if not keeps { @model.take_again(choice_of(kit, id)) }
    }
    :add_setting(size, keeps) if kit.settings.size < 4 => {
      @settings_added += 1
      name = "Added {@settings_added}"
      @revise(it => add(edit it, name, 5, number_labels(size)), keeps)
      @model.add_setting(List.filled_by(size, number => Choice { setting: name, number }), keeps)
    }
    :remove_setting(pick, keeps) if kit.settings.size > 1 => {
      at = pick % kit.settings.size
      @revise(it => it.remove_setting(kit.settings[at].id), keeps)
      @model.remove_setting(at, keeps)
    }
    :put_rule(boxes) if not boxes.is_empty() => {
      ticked = boxes.first_items(4).map(pick => nth_option(kit, pick).1)
      @revise(it => it.put_rule(ticked))
      @model.rules.push(Set.of(combination_of(kit, ticked)))
    }
    :remove_rule(pick) => {
      rule = nth(kit.rules, pick) else return
      @revise(it => it.remove_rule(rule))
      @model.rules.retain(boxes => boxes != Set.of(combination_of(kit, rule.conditions.flatten())))
    }
    else => {}
  }
}

fn Desk.revise(edit self, make_change: fn(edit Kit), keeps: Bool = false) {
  var edited = @project.design()
  make_change(edit edited.kit)
  @project.revise(edited, [], keeps)
}

fn nth<T: Copy>(items: [T], pick: Int) -> T? { items.get(pick % max(1, items.size)) }

fn nth_option(kit: Kit, pick: Int) -> (Setting, OptionId) {
  options = kit.settings.flat_map(setting => setting.options.map(it => (copy setting, it.id)))
  options[pick % options.size]
}

// Each label begins with its option's number.
fn choice_of(kit: Kit, id: OptionId) -> Choice {
  setting = kit.settings.first_where(it => it.has(id)) else panic("the kit has the option")
  Choice { setting: setting.name, number: Int(setting.option(id).label[0] - '0') }
}

fn combination_of(kit: Kit, ids: [OptionId]) -> Combination { ids.map(id => choice_of(kit, id)) }
