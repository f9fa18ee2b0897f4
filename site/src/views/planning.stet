// The screen on which she chooses a run, and sees what it takes and what it covers.
import icons { Icon }
import ../checklist { Checklist }
import ../screens
import ../session
import ../wording
import ./goals { Goals }
import ./pair_grid { CoveragePanel }
import ./route { RoutePanel }
import ./shot_table { ShotTable }

pub view PlanScreen(checklist: Checklist) {
  <Goals checklist={checklist}/>
  <Saving/>
  <RoutePanel/>
  <CoveragePanel checklist={checklist}/>
  <ShotTable/>
}

view Saving() {
  live as_listed = {
    to_take = Set.of(session.queue)
    session.timing.total(session.required.filter(shot => to_take.has(shot)))
  }

  // This is the difference between the times as they're shown, so that the three add up.
  live saved = wording.rounded(@as_listed) - wording.rounded(session.timing.total(session.queue))

  <div class="saving">
    <p>
      if session.queue.is_empty() {
        "This run has no shots to take."
      } else if @saved > 0 {
        "In the order that you listed them, these shots would take {wording.duration(@as_listed)}. "
        <b>"This route saves {wording.duration(@saved)}."</b>
      } else {
        "Every time here comes from your own estimates."
      }
    </p>
    <button class="primary" on.click={screens.show(:capture)}>
      "Start capturing"<Icon name={icons.arrow_right}/>
    </button>
  </div>
}
