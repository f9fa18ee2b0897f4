import ./samples { grid_kit }

// She types a key that makes the text `typed`, of which the field keeps `kept`.
fn Entry.type_key(edit self, typed: Str, kept: Str) {
  @begin_typing()
  @show_text(kept)
  @end_typing(typed)
}

test "typing begins no correction, and erasing doesn't end one" {
  var entry = Entry()
  entry.type_key("a", kept: "a")
  expect not entry.is_correcting() and not entry.is_handed_over()
  entry.type_key("", kept: "")
  expect entry.is_handed_over()

  // She clicks a chip, and erases its label.
  entry.show_text("On")
  entry.type_key("", kept: "")
  expect entry.is_correcting() and not entry.is_handed_over()
  if each(true, false) { entry.show_text("") } else { entry.type_key(",", kept: "") }
  expect entry.is_handed_over()
}

fn waits(labels: List<Text>, is_typed: Bool, may_ask: Bool) -> Bool {
  var entry = Entry()
  if is_typed { entry.begin_typing() }
  entry.list(labels, grid_kit().settings[0], may_ask)
}

test waits {
  ["Off", "On", "Big"], true, false => false
  ["Off", "On", "Big"], true, true  => true
  ["Off", "Big"], true, false       => true
  ["Off", "Big"], false, true       => false
}

test "a list that has begun to wait goes on waiting, and is finished once" {
  var entry = Entry()
  grid = grid_kit().settings[0]
  entry.begin_typing()
  expect entry.list(["Off", "Big"], grid, may_ask: false)
  expect entry.list(["Off", "Big", "On"], grid, may_ask: false)
  expect entry.finish() == ["Off", "Big", "On"]
  expect entry.finish() is none
}
