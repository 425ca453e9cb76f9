// Where a driver can get to by a harmless way, which is one that leaves the trip alone. It may be
// longer than the shortest.
import ./controls { Input }
import ./design { Command, CommandId, Design, ModeId }
import ./faults { changes_trip, is_harmlessly_within }
import ./routes { CountedWay, ends_in, is_allowed, ways_to_modes }

part proofs/harmless_ways

spec fn is_harmless(design: Design, from: ModeId, presses: [Input]) -> Bool {
  is_allowed(design, :driving, from, presses) and not changes_trip(design, :driving, from, presses)
}

// Each way is harmless and opens its mode. Wherever harmless presses lead, there's a way that's as
// short.
pub spec fn are_harmless_ways(ways: Map<ModeId, CountedWay>, design: Design, from: ModeId) -> Bool {
  are_real = every mode, way in ways {
    is_harmless(design, from, way.presses) and ends_in(design, :driving, from, way.presses) == mode
  }

  are_real and every presses: List<Input> {
    if is_harmless(design, from, presses) {
      ways.get(ends_in(design, :driving, from, presses)) is some(way)
        and way.presses.size <= presses.size
    }
  }
}

pub fn from_each_mode(design: Design) -> Map<ModeId, Map<ModeId, CountedWay>> {
  claim every from, _ in design.modes {
    result.get(from) is some(ways) and are_harmless_ways(ways, design, from)
  }

  locked = with_trip_locked(design)
  var table = Map<ModeId, Map<ModeId, CountedWay>>()
  for from, _ in design.modes {
    ways = ways_to_modes(locked, :driving, from)
    proof the_locked_search_finds_them(design, locked, from, ways)
    table[from] = ways
  }

  table
}

// In this copy, the search takes no step that changes the trip.
fn with_trip_locked(design: Design) -> Design {
  claim is_trip_locked(result, design)

  var locked = copy design
  for id, command in design.commands {
    invariant every other: CommandId {
      locked.commands.get(other) == design.commands.get(other)
        .map(was => if _rest.has(other) { was } else { with_lock(was) })
    }

    if command.changes_trip {
      locked.put_command(id, Command { ..command, is_locked: true })
    }
  }

  locked
}
