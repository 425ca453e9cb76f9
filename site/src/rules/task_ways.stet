// What a way through a task is, and how long it takes, in terms of its presses alone. The claims
// about tasks are measured against these, so none of them may call the search.
import ./controls { Input }
import ./design { CommandId, Design, ModeId, Situation, Task }
import ./routes { ends_in, ends_with }

// After `done` steps, the next is this command. A gap is no command's turn.
pub spec fn is_turn_of(task: Task, done: Int, command: CommandId) -> Bool {
  0 <= done < task.steps.size and task.steps[done] == command
}

// How many of the task's steps the presses run, in order. A press does one step at most.
pub spec fn steps_done(design: Design, situation: Situation, task: Task, presses: [Input]) -> Int {
  claim 0 <= result <= task.steps.size

  if presses.is_empty() { return 0 }
  done = steps_done(design, situation, task, presses[..presses.size - 1])
  command = ends_with(design, situation, task.start, presses) else return done
  if is_turn_of(task, done, command) { done + 1 } else { done }
}

// No press runs a command that changes the trip, unless that's the step that's due.
pub spec fn keeps_turn(design: Design, situation: Situation, task: Task, presses: [Input]) -> Bool {
  if presses.is_empty() { return true }
  earlier = presses[..presses.size - 1]
  keeps_turn(design, situation, task, earlier)
    and match ends_with(design, situation, task.start, presses) {
      some(id) if design.commands.get(id)?.changes_trip == true =>
        is_turn_of(task, steps_done(design, situation, task, earlier), id)
      else => true
    }
}

pub spec fn is_way_through(
  design: Design,
  situation: Situation,
  task: Task,
  presses: [Input],
) -> Bool {
  keeps_turn(design, situation, task, presses)
    and steps_done(design, situation, task, presses) == task.steps.size
}

// In tenths of a second. Every press counts, even an empty or a refused one.
pub spec fn time_taken(
  design: Design,
  situation: Situation,
  from: ModeId,
  presses: [Input],
) -> Int {
  last = presses.last() else return 0
  earlier = presses[..presses.size - 1]
  own = match last.gesture {
    :press => design.times.press.units
    :hold => design.times.hold.units
    :left | :right => design.times.click.units
  }

  is_new_screen =
    ends_in(design, situation, from, presses) != ends_in(design, situation, from, earlier)
  reading = if is_new_screen { design.times.reading.units } else { 0 }
  time_taken(design, situation, from, earlier) + own + reading
}
