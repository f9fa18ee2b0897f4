// Her run as it stands: what's captured, what's to come, and what she has skipped.
import ./checklist { Checklist }
import ./gaps { gaps, is_pair_of, names }
import ./pairs { Pair, any_shows, shows }
import ./plan { plan }
import ./progress { Progress }
import ./shots { Shot, is_combination, is_required }

pub type Run {
  pub readonly captured: List<Shot> = [],
  pub readonly queue: List<Shot> = [],
  pub readonly skipped: List<Shot> = [],
}

pub fn Run.empty() -> Run { Run {} }

// `route` is the plan from her outset, which is passed in so that a capture needn't plan again.
pub fn Run.new(checklist: Checklist, progress: Progress, route: [Shot]) -> Run {
  claim every shot: Shot {
    spec is_needed = is_required(checklist.kit, shot)
    result.captured.has(shot) == (is_needed and progress.has_captured(shot))
      and result.skipped.has(shot) == (is_needed and progress.has_skipped(shot))
      and result.queue.has(shot) == (route.has(shot) and not progress.captured_since.has(shot))
  }

  claim result.captured.all_distinct(shot => shot) and result.skipped.all_distinct(shot => shot)
  claim if route.all_distinct(shot => shot) { result.queue.all_distinct(shot => shot) }

  Run {
    captured: checklist.among(progress.captured()),
    queue: progress.queue(route),
    skipped: checklist.shots.filter(shot => progress.has_skipped(shot)),
  }
}

// What's captured and then what's to come. A capture leaves this as it was.
pub fn Run.shots(self) -> List<Shot> { @captured + @queue }

// No shot is in her run twice, and none is impossible, even one that she took before its rule.
pub proof fn her_run_has_only_required_shots_once(checklist: Checklist, progress: Progress) {
  claim if plan(checklist, progress.outset) returns route
      and Run(checklist, progress, route) returns run
      and run.shots() returns shots {
    shots.all_distinct(shot => shot) and every shot in shots { is_required(checklist.kit, shot) }
  }
}

// The lines that she reads name a pair exactly when some possible shot has it, but none that she
// has captured or will be asked for.
pub proof fn the_gaps_are_those_of_her_run(checklist: Checklist, progress: Progress, pair: Pair) {
  claim if plan(checklist, progress.outset) returns route
      and Run(checklist, progress, route) returns run
      and run.shots() returns shots
      and checklist.uncovered(shots) returns uncovered
      and gaps(checklist.kit, uncovered) returns lines {
    spec is_valid = any shot: Shot { is_required(checklist.kit, shot) and shows(shot, pair) }
    spec is_covered = any shot: Shot {
      is_required(checklist.kit, shot)
        and shows(shot, pair)
        and (progress.has_captured(shot) or run.queue.has(shot))
    }

    names(lines, pair) == (is_valid and not is_covered)
  }

  prove every shot: Shot {
    if is_combination(checklist.kit.settings, shot) and shows(shot, pair) {
      is_pair_of(checklist.kit.settings, pair)
    }
  }
}
