// What can be reached, and from where. The review builds its findings from these answers.
import ./design { CommandId, Design, ModeId, Situation, the_map }
import ./faults {
  is_costly_from, is_cut_off, is_driver_mode, is_on_no_slot, is_openable, is_stuck, is_too_far,
  is_within,
}
import ./survey { Survey }

pub fn has_way_back(survey: Survey, mode: ModeId, situation: Situation) -> Bool {
  require survey.design.modes.has(mode)
  claim result == not is_stuck(survey.design, situation, mode)

  survey.way_to_mode(the_map, mode, situation) is not none
}

pub fn can_open(survey: Survey, mode: ModeId) -> Bool {
  claim result == is_openable(survey.design, mode)

  survey.way_to_mode(mode, the_map, :parked) is not none
}

// The modes that urgent commands are measured from. One that opens only when parked counts, since
// the car can pull away while it's showing. A trap doesn't, since it has a finding of its own, and
// would make every urgent command look buried.
pub fn driver_modes(survey: Survey) -> List<ModeId> {
  claim every mode: ModeId { result.has(mode) == is_driver_mode(survey.design, mode) }
  claim result.has(the_map)

  proof faults.a_driver_can_be_on_the_map(survey.design)
  survey.design.modes.keys()
    .filter(mode => can_open(survey, mode) and has_way_back(survey, mode, :driving))
}

// The driver's modes from which a command can't be run within the design's limit.
pub fn too_far_from(survey: Survey, command: CommandId) -> List<ModeId> {
  claim every mode: ModeId { result.has(mode) == is_too_far(survey.design, command, mode) }

  driver_modes(survey).filter(mode => not is_within_limit(survey, command, mode))
}

// The driver's modes from which no way within that limit leaves the trip alone.
pub fn costly_from(survey: Survey, command: CommandId) -> List<ModeId> {
  claim every mode: ModeId {
    result.has(mode) == is_costly_from(survey.design, command, mode)
  }

  driver_modes(survey)
    .filter(mode => not survey.has_harmless_way(command, mode, survey.design.urgent_limit))
}

fn is_within_limit(survey: Survey, command: CommandId, mode: ModeId) -> Bool {
  require survey.design.modes.has(mode)
  claim result == is_within(survey.design, command, mode, survey.design.urgent_limit)

  survey.way_to_command(command, mode, :driving) is some(way)
    and way.size <= survey.design.urgent_limit
}

pub fn is_behind_lock(survey: Survey, command: CommandId) -> Bool {
  claim result == is_cut_off(survey.design, command)

  not survey.design.commands[command].is_locked
    and survey.way_to_command(command, the_map, :parked) is not none
    and survey.way_to_command(command, the_map, :driving) is none
}

pub fn unassigned(design: Design) -> List<CommandId> {
  claim every command: CommandId { result.has(command) == is_on_no_slot(design, command) }

  design.commands.keys().filter(id => not design.modes.any((_, mode) => mode.offers(id)))
}
