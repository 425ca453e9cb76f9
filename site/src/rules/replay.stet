// What happens at each press of a test drive.
import ./controls { Input }
import ./design { CommandId, Design, ModeId, Situation }
import ./routes { ends_in, ends_with }

pub type Outcome = ran(CommandId) | refused(CommandId) | nothing

// `mode` is the one that's showing after the press.
pub data Press { input: Input, outcome: Outcome, mode: ModeId }

fn outcome(design: Design, situation: Situation, mode: ModeId, input: Input) -> Outcome {
  claim if situation == :driving and result is :ran(id) { not design.commands[id].is_locked }

  if design.runs(mode, input, situation) is some(command) { return :ran(command) }
  if design.assigned(mode, input) is some(command) { :refused(command) } else { :nothing }
}

// `press` says what the last of these presses does.
spec fn is_last_press(
  design: Design,
  situation: Situation,
  from: ModeId,
  presses: [Input],
  press: Press,
) -> Bool {
  presses.last() == press.input
    and press.mode == ends_in(design, situation, from, presses)
    and match ends_with(design, situation, from, presses) {
      some(command) => press.outcome == :ran(command)
      none => press.outcome is not :ran(_)
    }
}

pub fn replay(design: Design, situation: Situation, from: ModeId, presses: [Input]) -> List<Press> {
  // The drive ends where the search takes these presses to end.
  claim result.size == presses.size
  claim (result.last()?.mode else from) == ends_in(design, situation, from, presses)

  // So does each press, and it runs just the command that the search takes it to.
  claim every at, press in result {
    is_last_press(design, situation, from, presses[..at + 1], press)
  }

  // No press runs a locked command for a driver.
  claim every press in result {
    if situation == :driving and press.outcome is :ran(id) {
      design.commands.get(id)?.is_locked == false
    }
  }

  var trail = List<Press>(), mode = from
  for at, input in presses {
    invariant mode == ends_in(design, situation, from, presses[..at])
    invariant trail.size == at
    invariant every done, press in trail {
      is_last_press(design, situation, from, presses[..done + 1], press)
    }

    next = design.mode_after(mode, input, situation)
    trail.push(Press { input, outcome: outcome(design, situation, mode, input), mode: next })
    mode = next
  }

  trail
}
