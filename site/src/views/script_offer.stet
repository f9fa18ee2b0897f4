import browser
import icons { Icon }
import ../renames { Rename }
import ../script { Script, System }

// The script that makes these renames, and how to run it.
pub view ScriptOffer(renames: List<Rename>) {
  live offered = Script.of(renames)

  if @offered is some(script) {
    <div class="script">
      <p>
        "A script can rename {renames.size.with_noun("file", "files")} for you, and never overwrites one. Put it in the pictures' folder, open a terminal there, and run its command. If your browser adds a number to its name, take that off first."
      </p>
      for system in System.all {
        <button on.click={Files.download(File([script.text(system)], system.file_name))}>
          <Icon name={icons.download}/>"Script for {system.title}"
        </button>
        <code>"{system.runner} {system.file_name}"</code>
      }
    </div>
  } else {
    <p class="alert warning">
      "The format has changed, so the pictures need converting. Renaming them isn't enough."
    </p>
  }
}
