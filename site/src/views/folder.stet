// The screen on which she checks her folder for gaps.
import icons { Icon }
import uploads
import ../audit { Audit }
import ../checklist { Checklist }
import ../folder
import ../kinds { Listed }
import ../session
import ../shots { Shot }
import ./buttons { OnceButton }
import ./gap_list { GapList }
import ./pairing { PairingPanel }

pub view FolderScreen(checklist: Checklist) {
  <div class="folder">
    <uploads.DropZone class="panel" on.files={folder.drop(value)}>
      <hgroup>
        <h2>"What's in your folder?"</h2>
        <p>
          "Paste the output of ls, dir or tree, or paths from your file manager. You can also drop the files here, to see them as you name them. They stay on your computer."
        </p>
      </hgroup>
      <textarea
        aria-label="Folder listing"
        spellcheck="false"
        wrap="off"
        placeholder={session.required.first_items(3)
          .map(shot => session.namer.name(shot))
          .join("\n")}
        value={folder.pasted}
        on.input={folder.paste(value)}
      ></textarea>
      <div class="row">
        <uploads.FileButton on.files={folder.drop(value)}>
          <Icon name={icons.folder_open}/>"Choose the files"
        </uploads.FileButton>
        <button class="ghost" disabled={folder.pasted.is_empty()} on.click={folder.paste("")}>
          "Clear"
        </button>
      </div>
    </uploads.DropZone>
    <div class="findings" tabindex="-1">
      if folder.listing.names.is_empty() {
        <div class="panel empty">
          <Icon name={icons.folder_search}/>
          <p>
            if folder.pasted.is_blank() {
              "Missing, misnamed and unexpected files will be listed here."
            } else {
              "There are no pictures' names in that. Each needs its ending, such as .png."
            }
          </p>
        </div>
      } else {
        <Verdict checked={folder.checked} wanted_count={folder.wanted.size}/>
        <Missing shots={folder.checked.missing}/>
        <Strays strays={folder.checked.strays}/>
        if session.outset.goal != :everything {
          <MissingPairs checklist={checklist} found={folder.checked.found}/>
        }
      }
    </div>
    if folder.has_pairing { <PairingPanel/> }
  </div>
}

view Verdict(checked: Audit, wanted_count: Int) {
  live unticked = checked.found.filter(shot => not session.progress.has_captured(shot))
  live lost = checked.missing.filter(shot => session.progress.has_captured(shot))

  <section class="panel verdict">
    <hgroup role="status">
      <h2 class.success={checked.missing.is_empty()}>
        if checked.missing.is_empty() {
          "Nothing is missing"
        } else {
          "{checked.missing.size.with_commas()} missing"
        }
      </h2>
      <p>
        "The folder has {(wanted_count - checked.missing.size).with_commas()} of this run's {wanted_count.with_noun("file", "files")}."
      </p>
    </hgroup>
    if not folder.rows.is_empty() {
      <div class="offer">
        <p>"Some pictures aren't named yet."</p>
        <button class="primary" on.click={Window.focus("pairing")}>"Name them"</button>
      </div>
    }
    if not @lost.is_empty() {
      <div class="offer">
        <p>"Ticked off, but not in the folder: {@lost.size.with_commas()}"</p>
        <OnceButton on.press={session.put_back(@lost)}>"Take them again"</OnceButton>
      </div>
    }
    if not @unticked.is_empty() {
      <div class="offer">
        <p>"In the folder, but not ticked off: {@unticked.size.with_commas()}"</p>
        <OnceButton on.press={session.mark_captured(@unticked)}>"Tick them off"</OnceButton>
      </div>
    }
  </section>
}

view Missing(shots: List<Shot>) {
  if shots.is_empty() { return }

  <section class="panel">
    <h2>"Missing files"</h2>
    <ul class="files missing" tabindex="0" aria-label="Missing files">
      for shot in shots.sorted_by(it => not session.progress.has_captured(it))
          key shot row_height 34 {
        <li class="file">
          <code>{session.namer.name(shot)}</code>
          if session.progress.has_captured(shot) {
            " "<span class="badge danger">"Ticked off"</span>
          }
          if session.progress.has_skipped(shot) { " "<span class="badge warning">"Skipped"</span> }
        </li>
      }
    </ul>
  </section>
}

view Strays(strays: List<Listed>) {
  if strays.is_empty() { return }

  <section class="panel">
    <h2>{strays.size.with_noun("unexpected file", "unexpected files")}</h2>
    <ul class="files strays" tabindex="0" aria-label="Unexpected files">
      for stray in strays row_height 54 {
        <li class="file">
          <code>"{stray.name} "</code>
          <small>
            match stray.kind {
              :misnamed(shot) => {
                "It may need renaming to " <code>{session.namer.name(shot)}</code>
              }
              :second_copy(shot) => {
                "It may be a second copy of " <code>{session.namer.name(shot)}</code>
              }
              :impossible(_) => "It seems to be an impossible combination."
              :unclear => "It has this kit's words, but spells no single shot, so it's left alone."
              else => "It isn't one of this kit's names."
            }
          </small>
        </li>
      }
    </ul>
  </section>
}

view MissingPairs(checklist: Checklist, found: List<Shot>) {
  live pairs = checklist.uncovered(found)

  if @pairs.is_empty() { return }

  <section class="panel">
    <h2>"The folder leaves {@pairs.size.with_noun("valid pair", "valid pairs")} uncovered"</h2>
    <GapList pairs={@pairs}/>
  </section>
}
