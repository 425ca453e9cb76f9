// A driver's thumb learns what a button does. This finds the slots that would surprise it.
import ./controls { Input }
import ./design { CommandId, Design, Mode, ModeId }
import ./faults {
  breaks_habit, has_on, home_of, is_away_from_home, is_commonest, is_habit, modes_filling,
  modes_with, placings,
}

part proofs/habits

// How many modes have this command on this input.
pub fn times_on(design: Design, input: Input, command: CommandId) -> Int {
  claim result == modes_with(design, input, command)

  design.modes.count((_, mode) => mode.slots.get(input)?.command == command)
}

pub fn times_filled(design: Design, input: Input) -> Int {
  claim result == modes_filling(design, input)

  design.modes.count((_, mode) => mode.slots.has(input))
}

// The command that an input has in more than half of the modes where it's filled.
pub fn usual_command(design: Design, input: Input) -> CommandId? {
  claim every command: CommandId { (result == command) == is_habit(design, input, command) }

  commands = commands_on(design, input)

  // Only the commonest command can have more than half, and only one can.
  proof a_habit_is_the_top_command(design, input, commands)
  command = try commonest(commands)
  if times_on(design, input, command) * 2 > times_filled(design, input) { command } else { none }
}

fn commands_on(design: Design, input: Input) -> List<CommandId> {
  claim every each: CommandId { times_in(result, each) == modes_with(design, input, each) }

  var commands = List<CommandId>()
  for _, mode in design.modes {
    if mode.slots.get(input) is some(slot) { commands.push(slot.command) }
  }

  commands
}

// The command that an input has in more than half of all the modes.
pub fn shared_command(design: Design, input: Input) -> CommandId? {
  claim every command: CommandId {
    (result == command) == (modes_with(design, input, command) * 2 > design.modes.size)
  }

  command = try usual_command(design, input)
  if times_on(design, input, command) * 2 > design.modes.size { command } else { none }
}

pub fn shared_slots(design: Design) -> List<(Input, CommandId)> {
  Input.all.filter_map(input => shared_command(design, input).map(command => (input, command)))
}

// The input that has a command in the most modes. A tie goes to the one in the earlier mode.
pub fn usual_input(design: Design, command: CommandId) -> Input? {
  claim result == home_of(design, command)

  var inputs = List<Input>()
  for _, mode in design.modes { inputs.append(mode.inputs_for(command)) }
  proof the_top_placing_is_home(design, command, inputs)
  commonest(inputs)
}

// A tie goes to the item that appears first.
fn commonest<T: Key + Copy + Owned>(items: [T]) -> T? {
  claim result == items.first_where(item => is_top(items, item))

  var tally = Map<T, Int>()
  for at, item in items {
    invariant every each in items { (tally.get(each) else 0) == times_in(items[..at], each) }

    tally.increment(item)
  }

  items.min_by(item => -tally[item])
}

// The input nearly always does something else.
pub fn is_odd(design: Design, mode: ModeId, input: Input) -> Bool {
  claim result == breaks_habit(design, mode, input)

  command = design.assigned(mode, input) else return false
  usual_command(design, input) is some(usual) and usual != command
}

// The slot's command isn't where the other modes have it. A second slot beside the usual one is
// fine.
pub fn is_moved(design: Design, mode: ModeId, input: Input) -> Bool {
  claim result == is_away_from_home(design, mode, input)

  command = design.assigned(mode, input) else return false
  usual_input(design, command) is some(usual) and design.assigned(mode, usual) != command
}
