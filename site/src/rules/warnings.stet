// Which commands a way's warning names.
import ./controls { Input }
import ./design { CommandId, Design, ModeId, Situation }
import ./faults { changes_trip }
import ./routes { ends_in, ends_with }

// The commands that change the trip, among those that the presses run, each where it's first run.
pub spec fn marked_commands(
  design: Design,
  situation: Situation,
  from: ModeId,
  presses: [Input],
) -> [CommandId] {
  claim result.is_empty() == not changes_trip(design, situation, from, presses)
  claim every id: CommandId { result.count(other => other == id) <= 1 }

  if presses.is_empty() { return [] }
  earlier = marked_commands(design, situation, from, presses[..presses.size - 1])
  id = ends_with(design, situation, from, presses) else return earlier
  is_new = design.commands.get(id)?.changes_trip == true and not earlier.has(id)
  if is_new { earlier + [id] } else { earlier }
}

// Whoever makes the presses meets no change to the trip that wasn't named, and all that were.
pub proof fn names_what_is_run(
  design: Design,
  situation: Situation,
  from: ModeId,
  presses: [Input],
) {
  claim every id: CommandId {
    marked_commands(design, situation, from, presses).has(id)
      == (design.commands.get(id)?.changes_trip == true and any made in 1..=presses.size {
        ends_with(design, situation, from, presses[..made]) == id
      })
  }

  if presses.size > 0 {
    names_what_is_run(design, situation, from, presses[..presses.size - 1])
  }
}

pub fn warning_for(
  design: Design,
  situation: Situation,
  from: ModeId,
  presses: [Input],
) -> List<CommandId> {
  claim result == marked_commands(design, situation, from, presses)
  claim result.is_empty() == not changes_trip(design, situation, from, presses)

  var found = List<CommandId>(), mode = from
  for at, input in presses {
    invariant mode == ends_in(design, situation, from, presses[..at])
    invariant found == marked_commands(design, situation, from, presses[..at])

    if design.runs(mode, input, situation) is some(id)
        and design.commands[id].changes_trip
        and not found.has(id) {
      found.push(id)
    }

    mode = design.mode_after(mode, input, situation)
  }

  found
}
