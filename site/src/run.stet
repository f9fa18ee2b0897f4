// Her run as it stands: what's captured, what's to come, and what she has skipped.
import ./audit { audit, listed_name }
import ./checklist { Checklist }
import ./gaps { gaps, is_named, is_pair_of }
import ./names { Namer }
import ./pairs { Pair, shows }
import ./plan { Goal, plan }
import ./progress { Progress }
import ./shots { Shot, is_combination, is_required }

pub type Run {
  pub readonly captured: List<Shot> = [],
  pub readonly queue: List<Shot> = [],
  pub readonly skipped: List<Shot> = [],
}

pub fn Run.empty() -> Run { Run {} }

// `route` is the plan from her outset, which is passed in so that a capture needn't plan again.
pub fn Run.new(checklist: Checklist, progress: Progress, route: [Shot]) -> Run {
  claim every shot: Shot {
    spec is_needed = is_required(checklist.kit, shot)
    result.captured.has(shot) == (is_needed and progress.has_captured(shot))
      and result.skipped.has(shot) == (is_needed and progress.has_skipped(shot))
      and result.queue.has(shot) == (route.has(shot) and not progress.captured_since.has(shot))
  }

  claim result.captured.all_distinct(shot => shot) and result.skipped.all_distinct(shot => shot)
  claim if route.all_distinct(shot => shot) { result.queue.all_distinct(shot => shot) }

  Run {
    captured: checklist.among(progress.captured()),
    queue: progress.queue(route),
    skipped: checklist.shots.filter(shot => progress.has_skipped(shot)),
  }
}

// What's captured and then what's to come. A capture leaves this as it was.
pub fn Run.shots(self) -> List<Shot> { @captured + @queue }

// The shots that her folder should have. A shortened run makes up for a skipped shot with others,
// and a full run can't.
pub fn Run.wanted(self, goal: Goal) -> List<Shot> {
  claim every shot: Shot {
    result.has(shot)
      == (@captured.has(shot) or @queue.has(shot) or (goal == :everything and @skipped.has(shot)))
  }

  claim if [@captured, @queue, @skipped].all(shots => shots.all_distinct(shot => shot))
      and (every shot in @queue { not @captured.has(shot) })
      and every shot in @skipped { not @captured.has(shot) and not @queue.has(shot) } {
    result.all_distinct(shot => shot)
  }

  if goal == :everything { @shots() + @skipped } else { @shots() }
}

// No shot is in her run twice, and none is impossible, even one that she took before its rule.
pub proof fn her_run_has_only_required_shots_once(checklist: Checklist, progress: Progress) {
  claim if plan(checklist, progress.outset) returns route
      and Run(checklist, progress, route) returns run
      and run.shots() returns shots {
    shots.all_distinct(shot => shot) and every shot in shots { is_required(checklist.kit, shot) }
  }
}

// The lines that she reads name a pair exactly when some possible shot has it, but none that she
// has captured or will be asked for.
pub proof fn the_gaps_are_those_of_her_run(checklist: Checklist, progress: Progress, pair: Pair) {
  claim if plan(checklist, progress.outset) returns route
      and Run(checklist, progress, route) returns run
      and run.shots() returns shots
      and checklist.uncovered(shots) returns uncovered
      and gaps(checklist.kit, uncovered) returns lines {
    spec is_valid = any shot: Shot { is_required(checklist.kit, shot) and shows(shot, pair) }
    spec is_covered = any shot: Shot {
      is_required(checklist.kit, shot)
        and shows(shot, pair)
        and (progress.has_captured(shot) or run.queue.has(shot))
    }

    is_named(lines, pair) == (is_valid and not is_covered)
  }

  prove every shot: Shot {
    if is_combination(checklist.kit.settings, shot) and shows(shot, pair) {
      is_pair_of(checklist.kit.settings, pair)
    }
  }
}

// A shot is reported missing exactly when it's wanted and its name isn't among the files. A full
// run wants every required shot, and a shortened one those that are captured or to come.
pub proof fn the_missing_files_are_those_of_her_run(
  checklist: Checklist,
  progress: Progress,
  namer: Namer,
  files: [Text],
) {
  claim if plan(checklist, progress.outset) returns route
      and Run(checklist, progress, route) returns run
      and run.wanted(progress.outset.goal) returns wanted
      and audit(namer, checklist.shots, wanted, files) returns checked {
    checked.missing.all_distinct(shot => shot)
      and (every shot in checked.missing { is_required(checklist.kit, shot) })
      and every shot in checklist.shots {
        spec is_wanted =
          progress.outset.goal == :everything or progress.has_captured(shot) or run.queue.has(shot)
        checked.missing.has(shot) == (is_wanted and not files.has(listed_name(namer, shot)))
      }
  }
}
