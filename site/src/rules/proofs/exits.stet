part of exits

spec fn is_trip_locked(locked: Design, design: Design) -> Bool {
  identical(locked.modes, design.modes) and every id: CommandId {
    locked.commands.get(id) == design.commands.get(id).map(command => with_lock(command))
  }
}

spec fn with_lock(command: Command) -> Command {
  Command { ..command, is_locked: command.is_locked or command.changes_trip }
}

// The locked copy allows just the ways that leave the trip alone, and they end where they did.
proof fn free_ways_are_kept(design: Design, locked: Design, from: ModeId, presses: [Input]) {
  require is_trip_locked(locked, design)
  claim is_allowed(locked, :driving, from, presses)
    == (is_allowed(design, :driving, from, presses)
      and not changes_trip(design, :driving, from, presses))
  claim if is_allowed(locked, :driving, from, presses) {
    ends_in(locked, :driving, from, presses) == ends_in(design, :driving, from, presses)
  }

  if presses.size > 0 {
    free_ways_are_kept(design, locked, from, presses[..presses.size - 1])
  }
}

proof fn the_locked_search_decides(
  design: Design,
  locked: Design,
  from: ModeId,
  ways: Map<ModeId, routes.CountedWay>,
) {
  require is_trip_locked(locked, design)
  require routes.has_shortest_to_modes(ways, locked, :driving, from)
  claim ways.has(the_map) == can_leave_freely(design, from)

  if ways.get(the_map) is some(way) {
    free_ways_are_kept(design, locked, from, way.presses)
  } else {
    prove every presses: List<Input> {
      ends_in(design, :driving, from, presses) != the_map
        or not is_allowed(design, :driving, from, presses)
        or changes_trip(design, :driving, from, presses)
    } by {
      free_ways_are_kept(design, locked, from, presses)
    }
  }
}
