// What's wrong with a design.
import ./controls { Input }
import ./design { CommandId, Design, ModeId, Situation, the_map }
import ./faults { is_buried, is_driver_mode, is_openable, is_stuck, is_too_far, is_within }
import ./habits
import ./survey { Survey }

pub type Finding =
  | trap(ModeId)            // No presses lead from this mode to the map.
  | driving_trap(ModeId)    // Some do when parked, but none while driving.
  | buried(CommandId)       // It's urgent, and too many presses away from some mode.
  | odd(ModeId, Input)      // The input does something else in most modes.
  | moved(ModeId, Input)    // The slot's command is usually on another input.
  | behind_lock(CommandId)  // It isn't locked, but every way to it from the map has a locked step.
  | never_opened(ModeId)
  | unassigned  // Some commands are on no slot.

// Returns the findings, with the most serious kinds first.
pub fn review(survey: Survey) -> List<Finding> {
  // A mode is flagged exactly when no run of presses, however long, leads from it to the map.
  claim every mode, _ in survey.design.modes {
    result.has(:trap(mode)) == is_stuck(survey.design, :parked, mode)
  }

  claim every mode, _ in survey.design.modes {
    result.has(:driving_trap(mode))
      == (is_stuck(survey.design, :driving, mode) and not is_stuck(survey.design, :parked, mode))
  }

  claim every command: CommandId {
    result.has(:buried(command)) == is_buried(survey.design, command)
  }

  traps(survey) + buried_commands(survey) + lesser_findings(survey)
}

pub fn has_way_back(survey: Survey, mode: ModeId, situation: Situation) -> Bool {
  require survey.design.modes.has(mode)
  claim result == not is_stuck(survey.design, situation, mode)

  survey.way_to_mode(the_map, mode, situation) is not none
}

fn traps(survey: Survey) -> List<Finding> {
  claim every finding: Finding {
    result.has(finding)
      == (finding is :trap(mode) | :driving_trap(mode)
        and survey.design.modes.has(mode)
        and trap_in(survey.design, mode) == finding)
  }

  var found = List<Finding>()
  for mode, _ in survey.design.modes {
    invariant every finding: Finding {
      found.has(finding)
        == (finding is :trap(done) | :driving_trap(done)
          and survey.design.modes.has(done)
          and not _rest.has(done)
          and trap_in(survey.design, done) == finding)
    }

    if not has_way_back(survey, mode, :parked) {
      found.push(:trap(mode))
    } else if not has_way_back(survey, mode, :driving) {
      found.push(:driving_trap(mode))
    }
  }

  found
}

spec fn trap_in(design: Design, mode: ModeId) -> Finding? {
  if is_stuck(design, :parked, mode) { return :trap(mode) }
  if is_stuck(design, :driving, mode) { return :driving_trap(mode) }
  none
}

fn buried_commands(survey: Survey) -> List<Finding> {
  claim every finding: Finding {
    result.has(finding) == (finding is :buried(command) and is_buried(survey.design, command))
  }

  var found = List<Finding>()
  for id, command in survey.design.commands {
    invariant every finding: Finding {
      found.has(finding)
        == (finding is :buried(done) and not _rest.has(done) and is_buried(survey.design, done))
    }

    if command.is_urgent and not too_far_from(survey, id).is_empty() { found.push(:buried(id)) }
  }

  found
}

fn lesser_findings(survey: Survey) -> List<Finding> {
  claim every finding in result { finding is not :trap(_) | :driving_trap(_) | :buried(_) }

  design = survey.design
  var found = List<Finding>()
  for mode, _ in design.modes {
    found.append(Input.all.filter_map(input => inconsistency(design, mode, input)))
  }

  for id, _ in design.modes {
    if not can_open(survey, id) { found.push(:never_opened(id)) }
  }

  for id, command in design.commands {
    // An urgent command that's behind a lock has been reported as buried.
    if not command.is_urgent and is_behind_lock(survey, id) { found.push(:behind_lock(id)) }
  }

  if not unassigned(design).is_empty() { found.push(:unassigned) }
  found
}

fn inconsistency(design: Design, mode: ModeId, input: Input) -> Finding? {
  slot = try design.slot(mode, input)
  if slot.is_deliberate { return none }
  if habits.is_odd(design, mode, input) { return :odd(mode, input) }
  if habits.is_moved(design, mode, input) { return :moved(mode, input) }
  none
}

fn can_open(survey: Survey, mode: ModeId) -> Bool {
  claim result == is_openable(survey.design, mode)

  survey.way_to_mode(mode, the_map, :parked) is not none
}

// The modes that urgent commands are measured from. One that opens only when parked counts, since
// the car can pull away while it's showing. A trap doesn't, since it has a finding of its own, and
// would make every urgent command look buried.
pub fn driver_modes(survey: Survey) -> List<ModeId> {
  claim every mode: ModeId { result.has(mode) == is_driver_mode(survey.design, mode) }
  claim result.has(the_map)

  proof faults.a_driver_can_be_on_the_map(survey.design)
  survey.design.modes.keys()
    .filter(mode => can_open(survey, mode) and has_way_back(survey, mode, :driving))
}

// The driver's modes from which a command can't be run within the design's limit.
pub fn too_far_from(survey: Survey, command: CommandId) -> List<ModeId> {
  claim every mode: ModeId { result.has(mode) == is_too_far(survey.design, command, mode) }

  driver_modes(survey).filter(mode => not is_within_limit(survey, command, mode))
}

fn is_within_limit(survey: Survey, command: CommandId, mode: ModeId) -> Bool {
  require survey.design.modes.has(mode)
  claim result == is_within(survey.design, command, mode, survey.design.urgent_limit)

  survey.way_to_command(command, mode, :driving) is some(way)
    and way.size <= survey.design.urgent_limit
}

fn is_behind_lock(survey: Survey, command: CommandId) -> Bool {
  not survey.design.commands[command].is_locked
    and survey.way_to_command(command, the_map, :parked) is not none
    and survey.way_to_command(command, the_map, :driving) is none
}

pub fn unassigned(design: Design) -> List<CommandId> {
  design.commands.keys().filter(id => not design.modes.any((_, mode) => mode.offers(id)))
}
