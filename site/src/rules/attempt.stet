// How a test drive's presses fare as an attempt at a task.
import ./controls { Input }
import ./design { CommandId, Design, Situation, Task }
import ./routes { ends_with }
import ./task_ways { is_way_through, keeps_turn, steps_done, time_taken }
import ./times { Tenths }
import ./timing { Stage, stage_after }

// `due` has a step's index, and `failed` the command that changed the trip out of turn.
pub type Standing = due(Size) | finished | failed(CommandId)

// Only the first `presses` count, since the clock stops when the attempt finishes or fails.
pub data Attempt { standing: Standing, presses: Size, time: Tenths }

pub spec fn is_under_way(
  design: Design,
  situation: Situation,
  task: Task,
  presses: [Input],
) -> Bool {
  keeps_turn(design, situation, task, presses)
    and steps_done(design, situation, task, presses) < task.steps.size
}

pub fn attempt(design: Design, situation: Situation, task: Task, presses: [Input]) -> Attempt {
  claim result.presses <= presses.size

  spec counted = presses[..result.presses]
  claim result.time == time_taken(design, situation, task.start, counted)
  claim match result.standing {
    :due(step) => counted == presses
      and step == steps_done(design, situation, task, presses)
      and is_under_way(design, situation, task, presses)
    :finished => is_way_through(design, situation, task, counted)
    :failed(command) => not keeps_turn(design, situation, task, counted)
      and ends_with(design, situation, task.start, counted) == command
  }

  // It ends at the very press that finishes or fails it.
  claim every count in 0..result.presses { is_under_way(design, situation, task, presses[..count]) }

  var stage = Stage { mode: task.start, done: 0 }, time: Tenths = 0
  for at, input in presses {
    invariant stage == timing.stage_of(design, situation, task, presses[..at])

    proof timing.the_last_press(design, situation, task, presses[..at + 1])
    is_new_screen = design.mode_after(stage.mode, input, situation) != stage.mode
    time += design.times.of_press(input, changes_mode: is_new_screen)
    stage = stage_after(design, situation, task, stage, input) else {
      command = design.runs(stage.mode, input, situation) else panic("it changed the trip")
      return Attempt { standing: :failed(command), presses: at + 1, time }
    }

    if stage.done == task.steps.size {
      return Attempt { standing: :finished, presses: at + 1, time }
    }
  }

  Attempt { standing: :due(stage.done), presses: presses.size, time }
}
