// A square for each pair of options, colored by whether the run shows it.
import ../checklist { Checklist }
import ../kit { Option, Setting }
import ../pairs { Pair, pairs_in }
import ../session
import ../wording
import ./gap_list { GapList }

// With more options than this, the squares would be too many to take in.
const max_options = 48

table Coverage | label: Str {
  captured     | "Captured"
  planned      | "Planned"
  uncovered    | "Uncovered"
  impossible   | "Impossible"
}

pub view CoveragePanel(checklist: Checklist) {
  live has_grid = session.kit.settings.sum(setting => Int(setting.options.size)) <= max_options

  if checklist.pairs.is_empty() { return }

  <section class="panel">
    <h2>
      if session.uncovered.is_empty() {
        "This run covers every valid pair"
      } else {
        "This run leaves {session.uncovered.size.with_noun("valid pair", "valid pairs")} uncovered"
      }
    </h2>
    <div class="coverage">
      if @has_grid { <PairGrid checklist={checklist}/> }
      if session.uncovered.is_empty() {
        <div class="explanation">
          <p><strong>{checklist.pairs.size.with_noun("pair", "pairs")}</strong></p>
          <p>
            "A pair is two options of different settings. It's valid if some possible shot has both."
          </p>
          <p>
            "When time is short, one shot of each pair still shows every option beside every other. Any pair that a run would miss is named here."
          </p>
        </div>
      } else {
        <GapList pairs={session.uncovered}/>
      }
    </div>
  </section>
}

view PairGrid(checklist: Checklist) {
  live settings = checklist.kit.settings
  live captured = pairs_in(session.captured)
  live uncovered = Set.of(session.uncovered)

  fn coverage(first: Option, second: Option) -> Coverage {
    pair = Pair { first: first.id, second: second.id }
    if not checklist.pairs.has(pair) { return :impossible }
    if @uncovered.has(pair) { return :uncovered }
    if @captured.has(pair) { :captured } else { :planned }
  }

  // The heading and the list beside it say the same to a screen reader.
  <figure aria-hidden="true">
    <div class="grid">
      for at in 1..@settings.size {
        <div class="band">
          for option in @settings[at].options {
            <div class="line">
              <Name setting={@settings[at]} option={option}/>
              for earlier in @settings[..at] {
                <div class="block">
                  for other in earlier.options {
                    state = coverage(other, option)
                    <i
                      class="square-{state.name}"
                      data-tip="{other.label} with {option.label}: {state.name}"
                    ></i>
                  }
                </div>
              }
            </div>
          }
        </div>
      }
      <div class="line foot">
        <span></span>
        for setting in @settings[..@settings.size - 1] {
          <div class="block">
            for option in setting.options { <Name setting={setting} option={option}/> }
          </div>
        }
      </div>
    </div>
    <figcaption>
      for state in Coverage.all {
        <span><i class="square-{state.name}"></i>{state.label}</span>
      }
    </figcaption>
  </figure>
}

view Name(setting: Setting, option: Option) {
  <span class="name" style.--hue={wording.hue(session.kit, setting.id)}>{option.label}</span>
}
