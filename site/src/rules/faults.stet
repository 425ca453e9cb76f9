// What each fault means, in terms of the design alone. The review's claims are measured against
// these, so none of them may call the search or the review.
import ./controls { Input }
import ./design { CommandId, Design, Mode, ModeId, Situation, Task, the_map }
import ./routes { ends_in, ends_with, is_allowed, lead_up }
import ./task_ways { is_way_through, time_taken }

// No run of presses, however long, leads from the mode to the map.
pub spec fn is_stuck(design: Design, situation: Situation, mode: ModeId) -> Bool {
  opaque
  every presses: List<Input> { ends_in(design, situation, mode, presses) != the_map }
}

// One of the presses, at whatever step, runs a command that changes the trip.
pub spec fn changes_trip(
  design: Design,
  situation: Situation,
  from: ModeId,
  presses: [Input],
) -> Bool {
  if presses.is_empty() { return false }
  changes_trip(design, situation, from, presses[..presses.size - 1])
    or (ends_with(design, situation, from, presses) is some(id)
      and design.commands.get(id)?.changes_trip == true)
}

// A driver has a way to the map on which no command is locked, and none changes the trip.
pub spec fn can_leave_harmlessly(design: Design, mode: ModeId) -> Bool {
  opaque
  any presses: List<Input> {
    ends_in(design, :driving, mode, presses) == the_map
      and is_allowed(design, :driving, mode, presses)
      and not changes_trip(design, :driving, mode, presses)
  }
}

pub spec fn is_costly_exit(design: Design, mode: ModeId) -> Bool {
  design.modes.has(mode)
    and not is_stuck(design, :driving, mode)
    and not can_leave_harmlessly(design, mode)
}

pub spec fn is_openable(design: Design, mode: ModeId) -> Bool {
  opaque
  any presses: List<Input> { ends_in(design, :parked, the_map, presses) == mode }
}

// It can be showing while the car moves, and isn't a trap then.
pub spec fn is_driver_mode(design: Design, mode: ModeId) -> Bool {
  design.modes.has(mode) and is_openable(design, mode) and not is_stuck(design, :driving, mode)
}

pub proof fn a_driver_can_be_on_the_map(design: Design) { claim is_driver_mode(design, the_map) }

// A driver in this mode can run the command in `most` presses or fewer.
pub spec fn is_within(design: Design, command: CommandId, mode: ModeId, most: Int) -> Bool {
  opaque
  any presses: List<Input> {
    presses.size <= most and ends_with(design, :driving, mode, presses) == command
  }
}

// A driver can do that with no change to the trip before the last press.
pub spec fn is_harmlessly_within(
  design: Design,
  command: CommandId,
  mode: ModeId,
  most: Int,
) -> Bool {
  opaque
  any presses: List<Input> {
    presses.size <= most
      and ends_with(design, :driving, mode, presses) == command
      and is_allowed(design, :driving, mode, presses)
      and not changes_trip(design, :driving, mode, lead_up(presses))
  }
}

pub spec fn is_too_far(design: Design, command: CommandId, mode: ModeId) -> Bool {
  is_driver_mode(design, mode) and not is_within(design, command, mode, design.urgent_limit)
}

pub spec fn is_buried(design: Design, command: CommandId) -> Bool {
  design.commands.has(command)
    and design.commands[command].is_urgent
    and any mode: ModeId { is_too_far(design, command, mode) }
}

pub spec fn is_costly_from(design: Design, command: CommandId, mode: ModeId) -> Bool {
  is_driver_mode(design, mode)
    and not is_harmlessly_within(design, command, mode, design.urgent_limit)
}

// It's urgent and near enough, but from some mode every way within the limit changes the trip.
pub spec fn is_costly_way(design: Design, command: CommandId) -> Bool {
  design.commands.has(command)
    and design.commands[command].is_urgent
    and not is_buried(design, command)
    and any mode: ModeId { is_costly_from(design, command, mode) }
}

pub spec fn can_be_done(design: Design, situation: Situation, task: Task) -> Bool {
  opaque
  any presses: List<Input> { is_way_through(design, situation, task, presses) }
}

// A driver has a way through the task that takes no more than the limit.
pub spec fn is_in_time(design: Design, task: Task) -> Bool {
  opaque
  any presses: List<Input> {
    is_way_through(design, :driving, task, presses)
      and time_taken(design, :driving, task.start, presses) <= design.times.limit.units
  }
}

pub spec fn can_run(
  design: Design,
  situation: Situation,
  from: ModeId,
  command: CommandId,
) -> Bool {
  opaque
  any presses: List<Input> { ends_with(design, situation, from, presses) == command }
}

// It isn't locked itself, but from the map it can be run only when parked.
pub spec fn is_cut_off(design: Design, command: CommandId) -> Bool {
  design.commands.has(command)
    and not design.commands[command].is_locked
    and can_run(design, :parked, the_map, command)
    and not can_run(design, :driving, the_map, command)
}

pub spec fn is_on_no_slot(design: Design, command: CommandId) -> Bool {
  design.commands.has(command) and every _, mode in design.modes {
    every _, slot in mode.slots { slot.command != command }
  }
}

pub spec fn has_on(mode: Mode, input: Input, command: CommandId) -> Bool {
  mode.slots.get(input) is some(slot) and slot.command == command
}

pub spec fn modes_with(design: Design, input: Input, command: CommandId) -> Int {
  design.modes.values().count(mode => has_on(mode, input, command))
}

pub spec fn modes_filling(design: Design, input: Input) -> Int {
  design.modes.values().count(mode => mode.slots.has(input))
}

// The input has this command in more than half of the modes where it's filled.
pub spec fn is_habit(design: Design, input: Input, command: CommandId) -> Bool {
  modes_with(design, input, command) * 2 > modes_filling(design, input)
}

// No input has the command in more modes than this one does.
pub spec fn is_commonest(design: Design, input: Input, command: CommandId) -> Bool {
  every other: Input {
    modes_with(design, other, command) <= modes_with(design, input, command)
  }
}

// The inputs that have the command, read mode by mode.
pub spec fn placings(modes: [Mode], command: CommandId) -> [Input] {
  modes.flat_map(mode => Input.all.filter(input => has_on(mode, input, command)))
}

// The input where the command is commonest. A tie goes to the earlier mode.
pub spec fn home_of(design: Design, command: CommandId) -> Input? {
  opaque
  placings(design.modes.values(), command)
    .first_where(input => is_commonest(design, input, command))
}

// The slot's input has another command in more than half of the modes where it's filled.
pub spec fn breaks_habit(design: Design, mode: ModeId, input: Input) -> Bool {
  opaque
  design.assigned(mode, input) is some(command)
    and any other: CommandId { other != command and is_habit(design, input, other) }
}

// The slot's mode lacks its command on the input where that's commonest.
pub spec fn is_away_from_home(design: Design, mode: ModeId, input: Input) -> Bool {
  opaque
  design.assigned(mode, input) is some(command)
    and home_of(design, command) is some(home)
    and design.assigned(mode, home) != command
}

pub spec fn is_excused(design: Design, mode: ModeId, input: Input) -> Bool {
  design.slot(mode, input) is some(slot) and slot.is_deliberate
}

// Whatever is showing when the car pulls away, the driver can get to the map, and can run each
// urgent command within the limit, without changing the trip on the way to either.
pub spec fn is_safe_to_drive(design: Design) -> Bool {
  every mode, _ in design.modes {
    not is_stuck(design, :driving, mode)
      and can_leave_harmlessly(design, mode)
      and every id, command in design.commands {
        if command.is_urgent { is_harmlessly_within(design, id, mode, design.urgent_limit) }
      }
  }
}

// Every task can be done, and a driver can do each that isn't parked only within the limit.
pub spec fn passes_its_tasks(design: Design) -> Bool {
  every _, task in design.tasks {
    can_be_done(design, :parked, task) and (task.is_parked_only or is_in_time(design, task))
  }
}

// Two modes that have a command share an input for it, unless one of the slots is deliberate.
pub spec fn keeps_commands_in_place(design: Design) -> Bool {
  every command: CommandId {
    every one: ModeId {
      every other: ModeId {
        if has_unexcused(design, one, command) and has_unexcused(design, other, command) {
          any input: Input {
            design.assigned(one, input) == command and design.assigned(other, input) == command
          }
        }
      }
    }
  }
}

pub spec fn has_unexcused(design: Design, mode: ModeId, command: CommandId) -> Bool {
  any input: Input {
    design.assigned(mode, input) == command and not is_excused(design, mode, input)
  }
}
