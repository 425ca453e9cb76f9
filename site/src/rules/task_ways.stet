// What a way through a task is, and how long it takes, in terms of its presses alone. The claims
// about tasks are measured against these, so none of them may call the search.
import ./controls { Input }
import ./design { CommandId, Design, ModeId, Situation, Task }
import ./routes { ends_in, ends_with }

// After `done` steps, the next is this command. A gap is no command's turn.
pub spec fn is_turn_of(task: Task, done: Int, command: CommandId) -> Bool {
  0 <= done < task.steps.size and task.steps[done] == command
}

// How many of the task's steps the presses run, in order. A press does one step at most.
pub spec fn steps_done(design: Design, situation: Situation, task: Task, presses: [Input]) -> Int {
  claim 0 <= result <= task.steps.size

  if presses.is_empty() { return 0 }
  done = steps_done(design, situation, task, presses[..presses.size - 1])
  command = ends_with(design, situation, task.start, presses) else return done
  if is_turn_of(task, done, command) { done + 1 } else { done }
}

// No press runs a command that changes the trip, unless that's the step that's due.
pub spec fn keeps_turn(design: Design, situation: Situation, task: Task, presses: [Input]) -> Bool {
  if presses.is_empty() { return true }
  earlier = presses[..presses.size - 1]
  keeps_turn(design, situation, task, earlier)
    and match ends_with(design, situation, task.start, presses) {
      some(id) if design.commands.get(id)?.changes_trip == true =>
        is_turn_of(task, steps_done(design, situation, task, earlier), id)
      else => true
    }
}

pub spec fn is_way_through(
  design: Design,
  situation: Situation,
  task: Task,
  presses: [Input],
) -> Bool {
  keeps_turn(design, situation, task, presses)
    and steps_done(design, situation, task, presses) == task.steps.size
}

// In tenths of a second. Every press counts, even an empty or a refused one.
pub spec fn time_taken(
  design: Design,
  situation: Situation,
  from: ModeId,
  presses: [Input],
) -> Int {
  claim 0 <= result <= 1200 * presses.size

  last = presses.last() else return 0
  earlier = presses[..presses.size - 1]
  own = match last.gesture {
    :press => design.times.press.units
    :hold => design.times.hold.units
    :left | :right => design.times.click.units
  }

  is_new_screen =
    ends_in(design, situation, from, presses) != ends_in(design, situation, from, earlier)
  reading = if is_new_screen { design.times.reading.units } else { 0 }
  time_taken(design, situation, from, earlier) + own + reading
}

// What each press runs, if anything.
pub spec fn commands_run(
  design: Design,
  situation: Situation,
  from: ModeId,
  presses: [Input],
) -> [CommandId?] {
  if presses.is_empty() { return [] }
  commands_run(design, situation, from, presses[..presses.size - 1])
    + [ends_with(design, situation, from, presses)]
}

pub spec fn is_trip_change(design: Design, command: CommandId?) -> Bool {
  command is some(id) and design.commands.get(id)?.changes_trip == true
}

pub spec fn marked_among(design: Design, commands: [CommandId?]) -> [CommandId?] {
  commands.filter(command => is_trip_change(design, command))
}

pub proof fn only_steps_change_the_trip(
  design: Design,
  situation: Situation,
  task: Task,
  presses: [Input],
) {
  require keeps_turn(design, situation, task, presses)
  claim marked_among(design, commands_run(design, situation, task.start, presses))
    == marked_among(design, task.steps[..steps_done(design, situation, task, presses)])

  if presses.size > 0 {
    only_steps_change_the_trip(design, situation, task, presses[..presses.size - 1])
  }
}

// The steps that are done if just the picked presses count as steps. It's none if a picked press
// doesn't run the step that's due, or any other changes the trip.
pub spec fn steps_picked(
  design: Design,
  situation: Situation,
  task: Task,
  presses: [Input],
  picks: [Bool],
) -> Int? {
  if presses.is_empty() { return 0 }
  done = try steps_picked(design, situation, task, presses[..presses.size - 1], picks)
  command = ends_with(design, situation, task.start, presses)
  if picks.get(presses.size - 1) == true {
    if is_turn_of(task, done, try command) { done + 1 } else { none }
  } else {
    if is_trip_change(design, command) { none } else { done }
  }
}

// `steps_done` counts a step at the first press that runs it when it's due. That loses no way:
// presses that get through the task by counting later ones are a way through it too.
pub proof fn putting_off_a_step_gains_nothing(
  design: Design,
  situation: Situation,
  task: Task,
  presses: [Input],
  picks: [Bool],
) {
  spec done = steps_done(design, situation, task, presses)
  claim if steps_picked(design, situation, task, presses, picks) is some(picked) {
    keeps_turn(design, situation, task, presses)
      and 0 <= picked <= done
      and every step in picked..done { not is_trip_change(design, task.steps[step]) }
  }

  if presses.size > 0 {
    putting_off_a_step_gains_nothing(design, situation, task, presses[..presses.size - 1], picks)
  }
}
