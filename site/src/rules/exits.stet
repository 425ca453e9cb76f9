// Whether a driver can get back to the map without changing the trip.
import ./controls { Input }
import ./design { Command, CommandId, Design, ModeId, the_map }
import ./faults { can_leave_freely, changes_trip }
import ./routes { ends_in, is_allowed, ways_to_modes }
import ./survey { Survey }
import ./warnings { trip_changes }

part proofs/exits

pub fn has_free_exit(survey: Survey, mode: ModeId) -> Bool {
  require survey.design.modes.has(mode)
  claim result == can_leave_freely(survey.design, mode)

  // The shortest way is nearly always free, which saves another search.
  shortest = survey.way_to_mode(the_map, mode, :driving) else return false
  if trip_changes(survey.design, :driving, mode, shortest).is_empty() { return true }
  locked = with_trip_locked(survey.design)
  ways = ways_to_modes(locked, :driving, mode)
  proof the_locked_search_decides(survey.design, locked, mode, ways)
  ways.has(the_map)
}

// In this copy, the search takes no step that changes the trip.
fn with_trip_locked(design: Design) -> Design {
  claim is_trip_locked(result, design)

  var locked = copy design
  for id, command in design.commands {
    invariant every other: CommandId {
      locked.commands.get(other) == design.commands.get(other)
        .map(was => if _rest.has(other) { was } else { with_lock(was) })
    }

    if command.changes_trip {
      locked.put_command(id, Command { ..command, is_locked: true })
    }
  }

  locked
}
