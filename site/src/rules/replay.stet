// What happens at each press of a test drive.
import ./controls { Input }
import ./design { CommandId, Design, ModeId, Situation }
import ./routes { ends_in }

pub type Outcome = ran(CommandId) | refused(CommandId) | nothing

// `mode` is the one that's showing after the press.
pub data Step { input: Input, outcome: Outcome, mode: ModeId }

fn outcome(design: Design, situation: Situation, mode: ModeId, input: Input) -> Outcome {
  claim if situation == :driving and result is :ran(id) { not design.commands[id].is_locked }

  if design.runs(mode, input, situation) is some(command) { return :ran(command) }
  if design.assigned(mode, input) is some(command) { :refused(command) } else { :nothing }
}

pub fn replay(design: Design, situation: Situation, from: ModeId, presses: [Input]) -> List<Step> {
  // The drive ends where the search takes these presses to end.
  claim result.size == presses.size
  claim (result.last()?.mode else from) == ends_in(design, situation, from, presses)

  var steps = List<Step>(), mode = from
  for at, input in presses {
    invariant mode == ends_in(design, situation, from, presses[..at])

    next = design.mode_after(mode, input, situation)
    steps.push(Step { input, outcome: outcome(design, situation, mode, input), mode: next })
    mode = next
  }

  steps
}
