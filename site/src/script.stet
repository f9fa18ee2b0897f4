// The script that she downloads to rename her files.
import shlex
import ./names { format_of }
import ./renames { Rename }

pub table System | title: Str      | file_name: Str        | runner: Str {
  unix           | "Mac and Linux" | "rename-pictures.sh"  | "sh"
  windows        | "Windows"       | "rename-pictures.ps1" | "powershell -ExecutionPolicy Bypass -File"
}

const unix_start: Str = embed "script.sh"
const windows_start: Str = embed "script.ps1"

// No script gives a picture another format's ending.
pub type Script { pub readonly renames: List<Rename> }
  claim every rename in @renames { format_of(rename.from) == format_of(rename.to) }

// This is none if the pictures need converting.
pub fn Script.of(renames: List<Rename>) -> Script? {
  claim match result {
    some(script) => script.renames == renames
    none => any rename in renames { format_of(rename.from) != format_of(rename.to) }
  }

  if renames.any(rename => format_of(rename.from) != format_of(rename.to)) { return none }
  Script { renames }
}

pub fn Script.text(self, system: System) -> Text {
  calls = @renames.map(rename => match system {
    :unix => "rename_picture {unix_word(rename.from)} {unix_word(rename.to)}\n"
    :windows => "Rename-Picture {windows_word(rename.from)} {windows_word(rename.to)}\n"
  })

  noun = if @renames.size == 1 { "file" } else { "files" }
  summary = "echo \"Renamed $renamed of {@renames.size} {noun}.\"\n"

  // Without a byte-order mark, Windows PowerShell doesn't read a script as UTF-8.
  start: Text = if system == :unix { unix_start } else { "\u{feff}{windows_start}" }
  "{start}\n{calls.join("")}\n{summary}"
}

// No file's name has a NUL. A shell would drop a pasted one, and so find some other file.
fn unix_word(name: Str) -> Text { shlex.quote(name.replace("\0", "\u{fffd}")) }

// PowerShell takes each of these for a single quote, unless it's doubled.
fn windows_word(name: Str) -> Text {
  var word = "'"
  for c in name.chars {
    if c is '\'' | '\u{2018}'..='\u{201b}' { word.push_char(c) }
    word.push_char(c)
  }

  word + "'"
}
