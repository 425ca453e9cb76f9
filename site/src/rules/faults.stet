// What each fault means, in terms of the design alone. The review's claims are measured against
// these, so none of them may call the search or the review.
import ./controls { Input }
import ./design { CommandId, Design, ModeId, Situation, the_map }
import ./routes { ends_in, ends_with }

// No run of presses, however long, leads from the mode to the map.
pub spec fn is_stuck(design: Design, situation: Situation, mode: ModeId) -> Bool {
  opaque
  every presses: List<Input> { ends_in(design, situation, mode, presses) != the_map }
}

pub spec fn is_openable(design: Design, mode: ModeId) -> Bool {
  opaque
  any presses: List<Input> { ends_in(design, :parked, the_map, presses) == mode }
}

// It can be showing while the car moves, and isn't a trap then.
pub spec fn is_driver_mode(design: Design, mode: ModeId) -> Bool {
  design.modes.has(mode) and is_openable(design, mode) and not is_stuck(design, :driving, mode)
}

// A driver in this mode can run the command in `most` presses or fewer.
pub spec fn is_within(design: Design, command: CommandId, mode: ModeId, most: Int) -> Bool {
  opaque
  any presses: List<Input> {
    presses.size <= most and ends_with(design, :driving, mode, presses) == command
  }
}

pub spec fn is_too_far(design: Design, command: CommandId, mode: ModeId) -> Bool {
  is_driver_mode(design, mode) and not is_within(design, command, mode, design.urgent_limit)
}

pub spec fn is_buried(design: Design, command: CommandId) -> Bool {
  design.commands.has(command)
    and design.commands[command].is_urgent
    and any mode: ModeId { is_too_far(design, command, mode) }
}

pub proof fn a_driver_can_be_on_the_map(design: Design) {
  claim is_driver_mode(design, the_map)

  prove ends_in(design, :parked, the_map, []) == the_map
  prove ends_in(design, :driving, the_map, []) == the_map
}
