// A driver's thumb learns what a button does. This finds the slots that would surprise it.
import ./controls { Input }
import ./design { CommandId, Design, ModeId }

// How many modes have this command on this input.
pub fn times_on(design: Design, input: Input, command: CommandId) -> Int {
  design.modes.count((_, mode) => mode.slots.get(input)?.command == command)
}

// The command that an input has in more than half of all the modes.
pub fn usual_command(design: Design, input: Input) -> CommandId? {
  command = try commonest(design.modes.filter_map((_, mode) => mode.slots.get(input)?.command))
  if times_on(design, input, command) * 2 > design.modes.size { command } else { none }
}

pub fn usual_slots(design: Design) -> List<(Input, CommandId)> {
  Input.all.filter_map(input => usual_command(design, input).map(command => (input, command)))
}

// The input that has a command in the most modes. A tie goes to the one in the earlier mode.
pub fn usual_input(design: Design, command: CommandId) -> Input? {
  var inputs = List<Input>()
  for _, mode in design.modes { inputs.append(mode.inputs_for(command)) }
  commonest(inputs)
}

// A tie goes to the item that appears first.
fn commonest<T: Key + Copy + Owned>(items: [T]) -> T? {
  var tally = Map<T, Int>()
  for item in items { tally.increment(item) }
  tally.keys().min_by(item => -tally[item])
}

// The input nearly always does something else.
pub fn is_odd(design: Design, mode: ModeId, input: Input) -> Bool {
  command = design.assigned(mode, input) else return false
  usual_command(design, input) is some(usual) and usual != command
}

// The slot's command isn't where the other modes have it. A second slot beside the usual one is
// fine.
pub fn is_moved(design: Design, mode: ModeId, input: Input) -> Bool {
  command = design.assigned(mode, input) else return false
  usual_input(design, command) is some(usual) and design.assigned(mode, usual) != command
}
