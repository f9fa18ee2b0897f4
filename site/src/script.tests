// test/scripts.stet runs the script for Mac and Linux. There's no PowerShell to run the other.
fn script_for(from: Str, to: Str) -> Script? { Script.of([Rename { from, to }]) }

test "there's no script that would change a picture's format" {
  expect script_for("a.JPEG", "b.jpg") is not none and script_for("a.jpg.PNG", "b.png") is not none
  expect script_for("a.png", "a.jpg") is none and script_for("a.png.webp", "a.png") is none
}

test "the script for Windows is marked as UTF-8, and quotes each name" {
  text = script_for("-it's Ada’s $(x) `[1].png", "한.png")?.text(:windows) else ""
  expect text.starts_with("\u{feff}# Renames")
  expect text.lines().last_items(3) == [
    "Rename-Picture '-it''s Ada’’s $(x) `[1].png' '한.png'",
    "",
    `echo "Renamed $renamed of 1 file."`,
  ]
}

// This reads a string as PowerShell does. It's none if a quote would end that early.
fn read_back(word: Str) -> Text? {
  var name = "", is_after_quote = false
  for c in (try (try word.strip_prefix("'")).strip_suffix("'")).chars {
    is_quote = "'‘’‚‛".chars.any(quote => quote == c)
    if is_after_quote and not is_quote { return none }
    is_after_quote = is_quote and not is_after_quote
    if not is_after_quote { name.push_char(c) }
  }

  if is_after_quote { none } else { name }
}

test "no name can end its own quotes" (parts: List<Text>) {
  name = parts.join(each("", "'", "‘", "’", "‚", "‛", "''"))
  expect read_back(windows_word(name)) == name
}
