// Starting another kit, and moving one in and out of a file.
import browser
import icons { Icon }
import json
import uploads
import widgets/dialog
import widgets/menus
import ../project { Project, blank_project, example_project }
import ../screens
import ../session
import ../words { slug }

pub view KitMenu() {
  var is_opening = false

  <menus.Menu class="ghost" aria-label="Kit">
    view label() { "Kit"<Icon name={icons.chevron_down}/> }
    <menus.MenuItem on.click={start_new()}>"New kit"</menus.MenuItem>
    <menus.MenuItem on.click={replace_with(example_project())}>"Load the example"</menus.MenuItem>
    <menus.MenuItem on.click={save_file()}>"Save to a file"</menus.MenuItem>
    <menus.MenuItem on.click={@is_opening = true}>"Open a file…"</menus.MenuItem>
    <menus.MenuItem on.click={start_over()}>"Untick every shot"</menus.MenuItem>
  </menus.Menu>
  if @is_opening { <OpenDialog on.close={@is_opening = false}/> }
}

pub view Welcome() {
  <div class="welcome">
    <p>
      <b>"Hundreds of screenshots, with few slow switches. "</b>
      "This is an example kit, so try a few shots."
    </p>
    <button on.click={start_new()}>"Set up your own kit"</button>
  </div>
}

fn start_new() { replace_with(blank_project()) }

action replace_with(project: Project) {
  skip if running

  if not session.project.is_example {
    is_sure = await dialog.confirm(
      "Replace your kit?",
      detail: "This page keeps one kit at a time. To come back to this one and its progress, save it to a file first.",
      accept: "Replace it",
      is_destructive: true,
    )
    if not is_sure { return }
  }

  session.open(project)
  screens.show(if session.required.is_empty() { :setup } else { :capture })
}

action start_over() {
  skip if running

  if await dialog.confirm(
    "Untick every shot?",
    detail: "The kit stays as it is.",
    accept: "Untick them",
    is_destructive: true,
  ) {
    session.start_over()
  }
}

fn save_file() {
  name = slug(session.naming.prefix)
  Files.download(
    File([json.encode(session.project)], "{if name.is_empty() { "kit" } else { name }}.shots.json")
  )
}

view OpenDialog(on.close) {
  var has_failed = false

  action open(files: List<File>) {
    restart if running

    text = await Files.read_text(files.first() else return)
    project = json.try_decode<Project>(text else "")
    @has_failed = project is none
    replace_with((project else return).reopened())
    await on.close()
  }

  <dialog.Dialog aria-label="Open a kit" on.close={on.close()}>
    <h2>"Open a kit"</h2>
    <uploads.DropZone class="empty" on.files={open(value)}>
      <p>"Drop a .shots.json file here."</p>
      <uploads.FileButton accept=".json" multiple={false} on.files={open(value)}>
        "Choose a file"
      </uploads.FileButton>
    </uploads.DropZone>
    if @has_failed {
      <p class="alert danger" role="alert">
        "That isn't a kit that this page saved, or it's damaged."
      </p>
    }
    <footer><button on.click={on.close()}>"Cancel"</button></footer>
  </dialog.Dialog>
}
