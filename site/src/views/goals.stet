// The choice of how much to capture, with what each choice would take from where she is now.
import ../checklist { Checklist }
import ../plan { Goal, Minutes, plan }
import ../session
import ../wording

const first_time_limit: Minutes = 10

pub view Goals(checklist: Checklist) {
  var last_limit = first_time_limit

  live minutes = if session.outset.goal is :time_limit(limit) { limit } else { @last_limit }

  fn choose(goal: Goal) {
    @last_limit = @minutes
    session.choose_goal(goal)
  }

  <div class="goals" role="radiogroup" aria-label="How much to capture">
    <GoalCard
      checklist={checklist}
      goal={:everything}
      title="Every combination"
      on.choose={choose(value)}
    >
      "The whole kit, with nothing left out."
    </GoalCard>
    <GoalCard checklist={checklist} goal={:every_pair} title="Every pair" on.choose={choose(value)}>
      "Each option is seen with each other option."
    </GoalCard>
    <GoalCard
      checklist={checklist}
      goal={:time_limit(@minutes)}
      title="A time limit"
      on.choose={choose(value)}
    >
      "As many pairs as it can fit in "
      <input
        aria-label="Minutes"
        inputmode="numeric"
        value={@minutes}
        on.change={choose(:time_limit(value))}
      />
      " min."
    </GoalCard>
  </div>
}

view GoalCard(checklist: Checklist, goal: Goal, title: Str, children: view(), on.choose: Goal) {
  live is_chosen = session.outset.goal == goal
  live route = if @is_chosen {
    session.queue
  } else {
    plan(checklist, session.progress.outset_for(goal))
  }

  live covered = checklist.pairs.size - checklist.uncovered(session.captured + @route).size

  <div class="goal panel">
    <label>
      <input type="radio" name="goal" checked={@is_chosen} on.change={on.choose(goal)}/>
      {title}
    </label>
    <p class="about">children()</p>
    <p class="cost">
      <strong>"{wording.duration(session.timing.total(@route))} "</strong>
      <span>"{@route.size.with_noun("shot", "shots")} to take"</span>
      if not checklist.pairs.is_empty() {
        <span class.warning={@covered < checklist.pairs.size}>
          " · {@covered.with_commas()} of {checklist.pairs.size.with_noun("pair", "pairs")}"
        </span>
      }
    </p>
  </div>
}
