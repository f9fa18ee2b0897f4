// How far she has got, and which settings she has.
import json { Json }
import ./checklist { Checklist }
import ./kit { Kit, OptionId, SettingId }
import ./plan { Goal, Outset, plan }
import ./renames { Renaming, are_carried }
import ./shots { Shot, is_required }
import ./switches { Setup, Switch, setup_for, switches }

// The route isn't saved, since it follows from `outset`. Taking a shot leaves that alone, so the
// rest of the route stays as it was shown. Anything else starts a new route from where she is.
pub type Progress {
  pub readonly outset: Outset = Outset {},
  pub readonly captured_since: Set<Shot> = Set(),
  pub readonly setup: Setup = Map(),
  pub readonly seconds_spent: u32 = 0,
}
  // Each of these names the methods that may change one thing. Every other leaves it alone, even
  // one that's added later. First, only what she does or says can put a setting on an option.
  claim every pub method except [capture, skip, correct] {
    every id, option in @setup { (old @setup).get(id) == option }
  }
  claim every pub method except [capture, skip, correct, forget_settings, doubt, follow] {
    identical(@setup, old @setup)
  }
  claim every pub method except [capture, mark_captured, put_back, start_over, carry] {
    every shot: Shot { @has_captured(shot) == (old self).has_captured(shot) }
  }
  claim every pub method except [skip, put_back, start_over, carry] {
    identical(@outset.skipped, (old @outset).skipped)
  }
  claim every pub method except [put_back, start_over, carry] {
    identical(@outset.retakes, (old @outset).retakes)
  }
  claim every pub method except [choose_goal] { @outset.goal == (old @outset).goal }
  claim every pub method except [capture, skip, choose_goal, start_over] {
    @seconds_spent == old @seconds_spent
  }
  // The route is planned afresh, from the settings, the ticks and the time that she has now.
  claim every pub method except [capture, doubt] {
    identical(@outset.setup, @setup)
      and @captured_since.is_empty()
      and @outset.seconds_spent == @seconds_spent
  }

pub Progress is Json

pub fn Progress.new() -> Progress { Progress {} }

pub fn Progress.has_captured(self, shot: Shot) -> Bool {
  @outset.captured.has(shot) or @captured_since.has(shot)
}

pub fn Progress.has_skipped(self, shot: Shot) -> Bool {
  @outset.skipped.has(shot) and not @has_captured(shot)
}

// In the order that she took them.
pub fn Progress.captured(self) -> Set<Shot> {
  claim every shot: Shot { result.has(shot) == @has_captured(shot) }

  (copy @outset.captured).union(@captured_since)
}

// What skipping a whole option skips. This takes in shots that aren't on the route, or a shortened
// run would turn to those.
pub fn Progress.open_with(self, required: [Shot], option: OptionId) -> List<Shot> {
  claim every shot: Shot {
    result.has(shot)
      == (required.has(shot)
        and shot.has(option)
        and not @has_captured(shot)
        and not @outset.skipped.has(shot))
  }

  required.filter(shot => shot.has(option) and not @has_captured(shot) and not @has_skipped(shot))
}

// What's left of the route that was planned from the outset.
pub fn Progress.queue(self, route: [Shot]) -> List<Shot> {
  route.filter(shot => not @captured_since.has(shot))
}

// On a full run, a required shot is captured, skipped or still to take, and just one of those.
pub proof fn nothing_is_lost_or_repeated(checklist: Checklist, progress: Progress, shot: Shot) {
  claim if plan(checklist, progress.outset) returns route and progress.queue(route) returns queue {
    spec is_owed = is_required(checklist.kit, shot)
      and not progress.has_captured(shot)
      and not progress.has_skipped(shot)
    queue.all_distinct(it => it)
      and (is_owed or not queue.has(shot))
      and (progress.outset.goal != :everything or queue.has(shot) == is_owed)
  }
}

// She has made the switches and taken the shot.
pub fn Progress.capture(edit self, kit: Kit, shot: Shot) {
  claim every other: Shot {
    @has_captured(other) == (other == shot or (old self).has_captured(other))
  }

  claim every at, setting in kit.settings { @setup.get(setting.id) == shot[at] }
  claim identical(@outset, old @outset)

  @spend(switches(kit, @setup, shot).sum(switch => switch.seconds) + kit.shot_seconds)
  @captured_since.add(shot)
  @setup = setup_for(kit, shot)
}

// `made` has the switches that she'd made before she gave up on the shots. Every other setting is
// still as it was, whatever the skipped shots called for.
pub fn Progress.skip(edit self, shots: [Shot], made: [Switch]) {
  claim every id: SettingId {
    if made.all(switch => switch.setting != id) {
      @setup.get(id) == (old @setup).get(id)
    } else {
      any switch in made { switch.setting == id and @setup.get(id) == switch.to }
    }
  }

  claim every shot: Shot {
    @outset.skipped.has(shot) == (shots.has(shot) or (old @outset).skipped.has(shot))
  }

  for switch in made { @setup[switch.setting] = switch.to }
  @spend(made.sum(switch => switch.seconds))
  @outset.skipped.extend(shots)
  @replan()
}

// Ticks off shots that she took some other time, which tells nothing about her settings.
pub fn Progress.mark_captured(edit self, shots: [Shot]) {
  claim every shot: Shot {
    @has_captured(shot) == (shots.has(shot) or (old self).has_captured(shot))
  }

  @captured_since.extend(shots)
  @replan()
}

// Makes shots that were captured or skipped wanted again.
pub fn Progress.put_back(edit self, shots: [Shot]) {
  claim every shot: Shot {
    @has_captured(shot) == (not shots.has(shot) and (old self).has_captured(shot))
  }

  claim every shot: Shot {
    @outset.skipped.has(shot) == (not shots.has(shot) and (old @outset).skipped.has(shot))
  }

  claim every shot: Shot {
    spec is_retaken = shots.has(shot) and (old self).has_captured(shot)
    @outset.retakes.has(shot) == (is_retaken or (old @outset).retakes.has(shot))
  }

  @replan()
  wanted = Set.of(shots)
  @outset.retakes.extend(shots.filter(shot => @outset.captured.has(shot)))
  @outset.captured.retain(shot => not wanted.has(shot))
  @outset.skipped.retain(shot => not wanted.has(shot))
}

// She says what a setting is really on, or that she isn't sure.
pub fn Progress.correct(edit self, setting: SettingId, option: OptionId?) {
  claim every id: SettingId {
    @setup.get(id) == if id == setting { option } else { (old @setup).get(id) }
  }

  if option is some(id) { @setup[setting] = id } else { @setup.swap_remove(setting) }
  @replan()
}

pub fn Progress.forget_settings(edit self) {
  claim @setup.is_empty()

  @setup.clear()
  @replan()
}

// Every shot is wanted again. She still has the same goal and the same settings.
pub fn Progress.start_over(edit self) {
  claim every shot: Shot { not @has_captured(shot) and not @has_skipped(shot) }
  claim @outset.retakes.is_empty() and @seconds_spent == 0

  @outset = Outset { goal: @outset.goal, setup: @setup }
  @captured_since.clear()
  @seconds_spent = 0
}

pub fn Progress.choose_goal(edit self, goal: Goal) {
  claim @outset.goal == goal and @seconds_spent == 0

  // So the route that she gets is the one that the goal's card described.
  claim @outset == (old self).outset_for(goal)

  @outset.goal = goal
  @seconds_spent = 0
  @replan()
}

// Each setting that `trusted` doesn't have on the same option becomes unknown, and the next
// instructions give it in full. The route stays as it is.
pub fn Progress.doubt(edit self, trusted: Setup) {
  claim every id: SettingId {
    @setup.get(id) == if (old @setup).get(id) == trusted.get(id) { trusted.get(id) } else { none }
  }

  @setup.retain((setting, option) => trusted.get(setting) == option)
}

// The kit has changed. A setting whose option has gone is no longer known.
pub fn Progress.follow(edit self, kit: Kit) {
  claim every id, option in old @setup {
    @setup.has(id) == any setting in kit.settings { setting.id == id and setting.has(option) }
  }

  @setup.retain(
    (id, option) => kit.settings.any(setting => setting.id == id and setting.has(option))
  )
  @replan()
}

// The kit has changed, and each mark goes to what its shot has become. The others are dropped, or a
// later edit could bring a tick back under another name.
pub fn Progress.carry(edit self, renaming: Renaming) {
  claim every shot: Shot {
    @has_captured(shot) == any was: Shot {
      (old self).has_captured(was) and renaming.carried(was) == shot
    }
  }

  claim are_carried(renaming, (old @outset).skipped, @outset.skipped)
  claim are_carried(renaming, (old @outset).retakes, @outset.retakes)

  @replan()
  @outset.captured = renaming.all_carried(@outset.captured)
  @outset.skipped = renaming.all_carried(@outset.skipped)
  @outset.retakes = renaming.all_carried(@outset.retakes)
}

// Where a route would start if she chose this goal now.
pub fn Progress.outset_for(self, goal: Goal) -> Outset {
  Outset { ..@outset, goal, captured: @captured(), setup: @setup, seconds_spent: 0 }
}

fn Progress.replan(edit self) {
  @outset = Outset { ..@outset_for(@outset.goal), seconds_spent: @seconds_spent }
  @captured_since.clear()
}

fn Progress.spend(edit self, seconds: Int) {
  @seconds_spent = u32.of(Int(@seconds_spent) + seconds) else u32.max_value()
}
