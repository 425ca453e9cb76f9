// What happens at each press of a test drive.
import ./controls { Input }
import ./design { CommandId, Design, ModeId, Situation }
import ./routes { ends_in, ends_with }

pub type Outcome = ran(CommandId) | refused(CommandId) | nothing

// `mode` is the one that's showing after the press.
pub data Step { input: Input, outcome: Outcome, mode: ModeId }

fn outcome(design: Design, situation: Situation, mode: ModeId, input: Input) -> Outcome {
  claim if situation == :driving and result is :ran(id) { not design.commands[id].is_locked }

  if design.runs(mode, input, situation) is some(command) { return :ran(command) }
  if design.assigned(mode, input) is some(command) { :refused(command) } else { :nothing }
}

// The step is what the last of these presses does.
spec fn is_step(
  design: Design,
  situation: Situation,
  from: ModeId,
  presses: [Input],
  step: Step,
) -> Bool {
  presses.last() == step.input
    and step.mode == ends_in(design, situation, from, presses)
    and match ends_with(design, situation, from, presses) {
      some(command) => step.outcome == :ran(command)
      none => step.outcome is not :ran(_)
    }
}

pub fn replay(design: Design, situation: Situation, from: ModeId, presses: [Input]) -> List<Step> {
  // The drive ends where the search takes these presses to end.
  claim result.size == presses.size
  claim (result.last()?.mode else from) == ends_in(design, situation, from, presses)

  // So does each step, and it runs just the command that the search takes it to.
  claim every at, step in result { is_step(design, situation, from, presses[..at + 1], step) }

  // No step runs a locked command for a driver.
  claim every step in result {
    if situation == :driving and step.outcome is :ran(id) {
      design.commands.get(id)?.is_locked == false
    }
  }

  var steps = List<Step>(), mode = from
  for at, input in presses {
    invariant mode == ends_in(design, situation, from, presses[..at])
    invariant steps.size == at
    invariant every done, step in steps {
      is_step(design, situation, from, presses[..done + 1], step)
    }

    next = design.mode_after(mode, input, situation)
    steps.push(Step { input, outcome: outcome(design, situation, mode, input), mode: next })
    mode = next
  }

  steps
}
