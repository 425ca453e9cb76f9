part of habits

spec fn times_in<T: Key>(items: [T], item: T) -> Int { items.count(other => other == item) }

spec fn is_top<T: Key>(items: [T], item: T) -> Bool {
  every other in items { times_in(items, other) <= times_in(items, item) }
}

proof fn two_commands_share_the_filled(
  modes: [Mode],
  input: Input,
  one: CommandId,
  other: CommandId,
) {
  require one != other
  claim modes.count(mode => has_on(mode, input, one))
      + modes.count(mode => has_on(mode, input, other))
    <= modes.count(mode => mode.slots.has(input))

  if modes.size > 0 {
    two_commands_share_the_filled(modes[..modes.size - 1], input, one, other)
  }
}

// A slot has one command, so two commands can't each have more than half of an input's filled
// slots.
proof fn one_habit_at_most(design: Design, input: Input, one: CommandId, other: CommandId) {
  claim if is_habit(design, input, one) and is_habit(design, input, other) { one == other }

  if one != other {
    two_commands_share_the_filled(design.modes.values(), input, one, other)
  }
}

proof fn a_habit_is_the_top_command(design: Design, input: Input, commands: [CommandId]) {
  require every each: CommandId { times_in(commands, each) == modes_with(design, input, each) }

  spec top = commands.first_where(each => is_top(commands, each))
  claim every command: CommandId {
    if is_habit(design, input, command) { top == command }
  } by {
    prove every other: CommandId {
      other == command or times_in(commands, other) < times_in(commands, command)
    } by {
      one_habit_at_most(design, input, command, other)
    }
  }
}

proof fn each_input_is_listed_once(input: Input, end: Int) {
  require 0 <= end <= Input.all.size
  claim times_in(Input.all[..end], input) == if Int(input) < end { 1 } else { 0 }

  if end > 0 { each_input_is_listed_once(input, end - 1) }
}

proof fn placings_count_modes(modes: [Mode], command: CommandId, input: Input) {
  claim times_in(placings(modes, command), input)
    == modes.count(mode => has_on(mode, input, command))

  if modes.last() is some(last) {
    placings_count_modes(modes[..modes.size - 1], command, input)
    each_input_is_listed_once(input, Input.all.size)
  }
}

proof fn the_top_placing_is_home(design: Design, command: CommandId, inputs: [Input]) {
  require inputs == placings(design.modes.values(), command)
  claim inputs.first_where(input => is_top(inputs, input)) == home_of(design, command)

  prove every input: Input {
    times_in(inputs, input) == modes_with(design, input, command)
  } by {
    placings_count_modes(design.modes.values(), command, input)
  }

  prove every input: Input {
    is_top(inputs, input) == is_commonest(design, input, command)
  }
}

pub proof fn a_placed_command_has_a_home(design: Design, mode: ModeId, input: Input) {
  claim if design.assigned(mode, input) is some(command) { home_of(design, command) is not none }

  command = design.assigned(mode, input) else return
  top = Input.all.max_by(each => modes_with(design, each, command)) else return
  prove is_commonest(design, top, command)
  prove modes_with(design, input, command) > 0
  placings_count_modes(design.modes.values(), command, top)
}

pub proof fn an_empty_mode_changes_no_habit(design: Design, larger: Design, id: ModeId) {
  require larger.modes.has(id) and larger.modes[id].slots.is_empty()
  require identical(larger.modes.values(), design.modes.values() + [larger.modes[id]])
  require every mode: ModeId {
    every input: Input { larger.slot(mode, input) == design.slot(mode, input) }
  }

  claim every mode: ModeId {
    every input: Input {
      breaks_habit(larger, mode, input) == breaks_habit(design, mode, input)
        and is_away_from_home(larger, mode, input) == is_away_from_home(design, mode, input)
    }
  }

  prove every input: Input { modes_filling(larger, input) == modes_filling(design, input) }
  prove every input: Input {
    every command: CommandId {
      modes_with(larger, input, command) == modes_with(design, input, command)
    }
  }

  prove every command: CommandId { home_of(larger, command) == home_of(design, command) } by {
    prove placings(larger.modes.values(), command) == placings(design.modes.values(), command)

    // Without this, the proof needs a long search.
    prove every input: Input {
      is_commonest(larger, input, command) == is_commonest(design, input, command)
    }
  }
}
