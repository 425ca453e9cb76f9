// What's wrong with a design.
import ./controls { Input }
import ./design { CommandId, Design, ModeId, Picture, TaskId }
import ./faults {
  breaks_habit, can_be_done, is_away_from_home, is_buried, is_costly_exit, is_costly_way,
  is_cut_off, is_driver_mode, is_excused, is_in_time, is_on_no_slot, is_openable, is_stuck,
}
import ./habits
import ./reach { can_open, costly_from, has_way_back, is_behind_lock, too_far_from, unassigned }
import ./survey { Survey }

part proofs/review

pub type Finding =
  | trap(ModeId)            // No presses lead from this mode to the map.
  | driving_trap(ModeId)    // Some do when parked, but none while driving.
  | costly_exit(ModeId)     // Some do while driving, but only by changing the trip.
  | buried(CommandId)       // It's urgent, and too many presses away from some mode.
  | costly_way(CommandId)   // It's near enough, but from some mode only by changing the trip.
  | impossible(TaskId)      // There's no way through it, even when parked.
  | undrivable(TaskId)      // There is when parked, but not while driving.
  | too_slow(TaskId)        // A driver's quickest way is over the limit.
  | odd(ModeId, Input)      // The input does something else in most modes where it's filled.
  | moved(ModeId, Input)    // The slot's command is usually on another input.
  | behind_lock(CommandId)  // It isn't locked, but every way to it from the map has a locked step.
  | never_opened(ModeId)
  | unassigned  // Some commands are on no slot.

// When each finding is due.
pub spec fn is_due(design: Design, finding: Finding) -> Bool {
  match finding {
    :trap(mode) => design.modes.has(mode) and is_stuck(design, :parked, mode)
    :driving_trap(mode) => design.modes.has(mode)
      and is_stuck(design, :driving, mode)
      and not is_stuck(design, :parked, mode)
    :costly_exit(mode) => is_costly_exit(design, mode)
    :buried(command) => is_buried(design, command)
    :costly_way(command) => is_costly_way(design, command)
    :impossible(id) => design.tasks.get(id) is some(task) and not can_be_done(design, :parked, task)
    :undrivable(id) => design.tasks.get(id) is some(task)
      and not task.is_parked_only
      and can_be_done(design, :parked, task)
      and not can_be_done(design, :driving, task)
    :too_slow(id) => design.tasks.get(id) is some(task)
      and not task.is_parked_only
      and can_be_done(design, :parked, task)
      and can_be_done(design, :driving, task)
      and not is_in_time(design, task)
    :odd(mode, input) => breaks_habit(design, mode, input) and not is_excused(design, mode, input)
    :moved(mode, input) => is_away_from_home(design, mode, input)
      and not breaks_habit(design, mode, input)
      and not is_excused(design, mode, input)
    :behind_lock(command) => is_cut_off(design, command) and not design.commands[command].is_urgent
    :never_opened(mode) => design.modes.has(mode) and not is_openable(design, mode)
    :unassigned => any command: CommandId { is_on_no_slot(design, command) }
  }
}

// Returns the findings, with the most serious kinds first.
pub fn review(survey: Survey) -> List<Finding> {
  claim terminates
  claim never panics
  claim every finding: Finding { result.has(finding) == is_due(survey.design, finding) }

  // A mode is flagged exactly when no run of presses, however long, leads from it to the map.
  claim every mode, _ in survey.design.modes {
    result.has(:trap(mode)) == is_stuck(survey.design, :parked, mode)
  }

  claim every mode, _ in survey.design.modes {
    result.has(:driving_trap(mode))
      == (is_stuck(survey.design, :driving, mode) and not is_stuck(survey.design, :parked, mode))
  }

  claim every mode: ModeId {
    result.has(:costly_exit(mode)) == is_costly_exit(survey.design, mode)
  }

  claim every command: CommandId {
    result.has(:buried(command)) == is_buried(survey.design, command)
  }

  claim every command: CommandId {
    result.has(:costly_way(command)) == is_costly_way(survey.design, command)
  }

  // "Nothing to flag" is never a false comfort, whichever modes the rules above leave out.
  claim if result.is_empty() { faults.is_safe_to_drive(survey.design) }

  // Nor is it said while a command changes input from one mode to another, unless that's
  // deliberate.
  claim if result.is_empty() { faults.keeps_commands_in_place(survey.design) }

  // Nor while a task can't be done, or would keep a driver busy for too long.
  claim if result.is_empty() { faults.passes_its_tasks(survey.design) }

  found = traps(survey)
    + costly_exits(survey)
    + buried_commands(survey)
    + costly_ways(survey)
    + failed_tasks(survey)
    + inconsistencies(survey.design)
    + unopened_modes(survey)
    + commands_out_of_reach(survey)
  prove if found.is_empty() {
    faults.is_safe_to_drive(survey.design) and faults.keeps_commands_in_place(survey.design)
  } by {
    a_clear_design_is_safe(survey.design)
    a_clear_design_is_steady(survey.design)
  }

  prove if found.is_empty() { faults.passes_its_tasks(survey.design) } by {
    a_clear_design_passes_its_tasks(survey.design)
  }

  found
}

fn traps(survey: Survey) -> List<Finding> {
  claim every finding: Finding {
    result.has(finding)
      == (finding is :trap(_) | :driving_trap(_) and is_due(survey.design, finding))
  }

  survey.design.modes.keys().filter_map(mode => trap_finding(survey, mode))
}

fn trap_finding(survey: Survey, mode: ModeId) -> Finding? {
  require survey.design.modes.has(mode)

  if not has_way_back(survey, mode, :parked) { return :trap(mode) }
  if not has_way_back(survey, mode, :driving) { return :driving_trap(mode) }
  none
}

fn costly_exits(survey: Survey) -> List<Finding> {
  claim every finding: Finding {
    result.has(finding) == (finding is :costly_exit(mode) and is_costly_exit(survey.design, mode))
  }

  survey.design.modes.keys()
    .filter(mode => has_way_back(survey, mode, :driving) and not survey.has_harmless_exit(mode))
    .map(mode => Finding.costly_exit(mode))
}

fn buried_commands(survey: Survey) -> List<Finding> {
  claim every finding: Finding {
    result.has(finding) == (finding is :buried(command) and is_buried(survey.design, command))
  }

  survey.design.commands.keys()
    .filter(id => lies_too_deep(survey, id))
    .map(id => Finding.buried(id))
}

fn lies_too_deep(survey: Survey, id: CommandId) -> Bool {
  require survey.design.commands.has(id)
  claim result == is_buried(survey.design, id)

  survey.design.commands[id].is_urgent and not too_far_from(survey, id).is_empty()
}

fn costly_ways(survey: Survey) -> List<Finding> {
  claim every finding: Finding {
    result.has(finding)
      == (finding is :costly_way(command) and is_costly_way(survey.design, command))
  }

  survey.design.commands.keys()
    .filter(id => has_costly_way(survey, id))
    .map(id => Finding.costly_way(id))
}

fn has_costly_way(survey: Survey, id: CommandId) -> Bool {
  require survey.design.commands.has(id)
  claim result == is_costly_way(survey.design, id)

  survey.design.commands[id].is_urgent
    and not lies_too_deep(survey, id)
    and not costly_from(survey, id).is_empty()
}

fn failed_tasks(survey: Survey) -> List<Finding> {
  claim every finding: Finding {
    result.has(finding)
      == (finding is :impossible(_) | :undrivable(_) | :too_slow(_)
        and is_due(survey.design, finding))
  }

  survey.design.tasks.keys().filter_map(id => task_finding(survey, id))
}

fn task_finding(survey: Survey, id: TaskId) -> Finding? {
  require survey.design.tasks.has(id)
  claim every finding: Finding {
    (result == finding)
      == ((finding == :impossible(id) or finding == :undrivable(id) or finding == :too_slow(id))
        and is_due(survey.design, finding))
  }

  if survey.timing(id, :parked) is :stuck(_) { return :impossible(id) }
  if survey.design.tasks[id].is_parked_only { return none }
  :way(way) = survey.timing(id, :driving) else return :undrivable(id)
  if way.time > survey.design.times.limit.units { :too_slow(id) } else { none }
}

fn inconsistencies(design: Design) -> List<Finding> {
  claim every finding: Finding {
    result.has(finding) == (finding is :odd(_, _) | :moved(_, _) and is_due(design, finding))
  }

  var found = List<Finding>()
  for mode, _ in design.modes {
    invariant every finding: Finding {
      found.has(finding)
        == (finding is :odd(done, _) | :moved(done, _)
          and not _rest.has(done)
          and is_due(design, finding))
    }

    found.append(inconsistencies_in(design, mode))
  }

  found
}

fn inconsistencies_in(design: Design, mode: ModeId) -> List<Finding> {
  claim every finding: Finding {
    result.has(finding)
      == (finding is :odd(at, _) | :moved(at, _) and at == mode and is_due(design, finding))
  }

  Input.all.filter_map(input => inconsistency(design, mode, input))
}

fn inconsistency(design: Design, mode: ModeId, input: Input) -> Finding? {
  claim every finding: Finding {
    (result == finding)
      == ((finding == :odd(mode, input) or finding == :moved(mode, input))
        and is_due(design, finding))
  }

  slot = try design.slot(mode, input)
  if slot.is_deliberate { return none }
  if habits.is_odd(design, mode, input) { return :odd(mode, input) }
  if habits.is_moved(design, mode, input) { return :moved(mode, input) }
  none
}

fn unopened_modes(survey: Survey) -> List<Finding> {
  claim every finding: Finding {
    result.has(finding) == (finding is :never_opened(_) and is_due(survey.design, finding))
  }

  survey.design.modes.keys()
    .filter(mode => not can_open(survey, mode))
    .map(mode => Finding.never_opened(mode))
}

fn commands_out_of_reach(survey: Survey) -> List<Finding> {
  claim every finding: Finding {
    result.has(finding)
      == (finding is :behind_lock(_) | :unassigned and is_due(survey.design, finding))
  }

  // An urgent command that's behind a lock has been reported as buried.
  var found = survey.design.commands.keys()
    .filter(id => not survey.design.commands[id].is_urgent and is_behind_lock(survey, id))
    .map(id => Finding.behind_lock(id))
  if not unassigned(survey.design).is_empty() { found.push(:unassigned) }
  found
}
