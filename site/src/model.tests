// A plain model of a kit and its ticks, written from the README. It knows nothing of ids or routes.

// An option keeps its number when its label is corrected.
pub data Choice { setting: Text, number: Int }

// The model's own form of a shot.
pub type Combination = List<Choice>

// Each rule is the boxes that she ticked. `taken` is in the order that she last ticked them.
pub data Model {
  rows: List<List<Choice>> = [],
  rules: List<Set<Choice>> = [],
  taken: Set<Combination> = Set(),
  skipped: Set<Combination> = Set(),
}

pub fn Model.needed(self) -> List<Combination> {
  var combinations: List<Combination> = [[]]
  for row in @rows {
    combinations = combinations.flat_map(stem => row.map(choice => stem + [copy choice]))
  }

  combinations.filter(combination => not @rules.any(boxes => forbids(boxes, combination)))
}

fn forbids(boxes: Set<Choice>, combination: Combination) -> Bool {
  combination.all(
    choice => boxes.has(choice) or not boxes.any(box => box.setting == choice.setting)
  )
}

pub fn Model.owed(self) -> List<Combination> {
  @needed().filter(combination => not @taken.has(combination) and not @skipped.has(combination))
}

pub fn Model.put_back(edit self, combination: Combination) {
  @taken.retain(other => other != combination)
  @skipped.swap_remove(combination)
}

pub fn Model.take_again(edit self, relabeled: Choice) {
  for combination in @taken.filter(it => it.has(relabeled)) { @put_back(combination) }
}

pub fn Model.add_setting(edit self, row: List<Choice>, keeps: Bool) {
  @rows.push(row)
  @taken = Set.of(@taken.filter(_ => keeps).map(combination => combination + [copy row[0]]))
  @skipped = Set.of(@skipped.filter(_ => keeps).map(combination => combination + [copy row[0]]))
}

pub fn Model.remove_setting(edit self, at: Int, keeps: Bool) {
  row = copy @rows[at]
  if keeps and row is [only] {
    @taken = Set.of(@taken.map(combination => combination.filter(choice => choice != only)))
    @skipped = Set.of(@skipped.map(combination => combination.filter(choice => choice != only)))
  }

  for choice in row { @remove(choice) }
}

// The option's ticks go for good, and so does a rule that names nothing else of its setting.
pub fn Model.remove(edit self, gone: Choice) {
  for edit row in @rows { row.retain(choice => choice != gone) }
  @rows.retain(row => not row.is_empty())
  @taken.retain(combination => not combination.has(gone))
  @skipped.retain(combination => not combination.has(gone))
  @rules.retain(boxes => not boxes.has(gone) or boxes.count(it => it.setting == gone.setting) > 1)
  for edit boxes in @rules { boxes.swap_remove(gone) }
}

// What each setting is really on. It only changes when she changes it, and Undo can't reach it.
pub type Device = Map<Text, Int>

pub fn is_showing(device: Device, combination: Combination) -> Bool {
  combination.all(choice => device.get(choice.setting) == choice.number)
}
