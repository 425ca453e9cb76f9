part of harmless_ways

spec fn is_trip_locked(locked: Design, design: Design) -> Bool {
  identical(locked.modes, design.modes) and every id: CommandId {
    locked.commands.get(id) == design.commands.get(id).map(command => with_lock(command))
  }
}

spec fn with_lock(command: Command) -> Command {
  Command { ..command, is_locked: command.is_locked or command.changes_trip }
}

// The locked copy allows just the ways that leave the trip alone, and they end where they did.
proof fn harmless_ways_are_kept(design: Design, locked: Design, from: ModeId, presses: [Input]) {
  require is_trip_locked(locked, design)
  claim is_allowed(locked, :driving, from, presses) == is_harmless(design, from, presses)
  claim if is_allowed(locked, :driving, from, presses) {
    ends_in(locked, :driving, from, presses) == ends_in(design, :driving, from, presses)
  }

  if presses.size > 0 {
    harmless_ways_are_kept(design, locked, from, presses[..presses.size - 1])
  }
}

proof fn the_locked_search_finds_them(
  design: Design,
  locked: Design,
  from: ModeId,
  ways: Map<ModeId, CountedWay>,
) {
  require is_trip_locked(locked, design)
  require routes.has_shortest_to_modes(ways, locked, :driving, from)
  claim are_harmless_ways(ways, design, from)

  prove every mode, way in ways {
    is_harmless(design, from, way.presses) and ends_in(design, :driving, from, way.presses) == mode
  } by {
    harmless_ways_are_kept(design, locked, from, way.presses)
  }

  prove every presses: List<Input> {
    if is_harmless(design, from, presses) {
      ways.get(ends_in(design, :driving, from, presses)) is some(way)
        and way.presses.size <= presses.size
    }
  } by {
    harmless_ways_are_kept(design, locked, from, presses)
  }
}

// Up to its last press, a harmless way to a command is a harmless way to a mode that has it.
pub proof fn no_harmless_way_is_missed(
  design: Design,
  from: ModeId,
  ways: Map<ModeId, CountedWay>,
  command: CommandId,
  most: Int,
) {
  require are_harmless_ways(ways, design, from)
  require every mode, way in ways {
    way.presses.size >= most or every input: Input { design.runs(mode, input, :driving) != command }
  }

  claim not is_harmlessly_within(design, command, from, most)
}

// The last press doesn't count, so it may run any command.
pub proof fn one_last_press(
  design: Design,
  from: ModeId,
  way: [Input],
  last: Input,
  presses: List<Input>,
  most: Int,
) {
  require is_harmless(design, from, way) and presses == way + [last]
  require presses.size <= most and presses.size <= Size.max_items()
  claim if design.runs(ends_in(design, :driving, from, way), last, :driving) is some(command) {
    is_harmlessly_within(design, command, from, most)
  }
}
