// The quickest way through a task.
import ./controls { Input }
import ./design { Design, ModeId, Situation, Task, most_steps }
import ./routes { ends_in, is_allowed }
import ./task_ways {
  commands_run, is_way_through, keeps_turn, marked_among, steps_done, time_taken,
}
import ./times { Tenths }

part proofs/timing

pub data TimedWay { presses: List<Input>, time: Tenths }

// `stuck` has the index of the earliest step that no way gets through.
pub type Timing = way(TimedWay) | stuck(Size)

// The mode that's showing, and how many of the task's steps are done.
pub data Stage { mode: ModeId, done: Size }

// Returns none if the press changes the trip out of turn.
pub fn stage_after(
  design: Design,
  situation: Situation,
  task: Task,
  stage: Stage,
  input: Input,
) -> Stage? {
  command = design.runs(stage.mode, input, situation) else return stage
  is_due = stage.done < task.steps.size and task.steps[stage.done] == command
  if not is_due and design.commands[command].changes_trip { return none }
  Stage {
    mode: design.mode_after(stage.mode, input, situation),
    done: if is_due { stage.done + 1 } else { stage.done },
  }
}

pub spec fn is_timing(timing: Timing, design: Design, situation: Situation, task: Task) -> Bool {
  match timing {
    // The way is real, and so is its time. Any other is slower, or has at least as many presses.
    :way(way) => is_way_through(design, situation, task, way.presses)
      and is_allowed(design, situation, task.start, way.presses)
      and way.time == time_taken(design, situation, task.start, way.presses)
      and every other: List<Input> {
        if is_way_through(design, situation, task, other) {
          time = time_taken(design, situation, task.start, other)
          way.time < time or (way.time == time and way.presses.size <= other.size)
        }
      }

    // Some presses get as far as that step, and none get through it.
    :stuck(step) => step < task.steps.size
      and (any presses: List<Input> {
        keeps_turn(design, situation, task, presses)
          and steps_done(design, situation, task, presses) == step
      })
      and every presses: List<Input> {
        if keeps_turn(design, situation, task, presses) {
          steps_done(design, situation, task, presses) <= step
        }
      }
  }
}

pub fn quickest(design: Design, situation: Situation, task: Task) -> Timing {
  claim is_timing(result, design, situation, task)

  // The way makes just the changes to the trip that the task asks for, and in the task's order.
  claim if result is :way(way) {
    marked_among(design, commands_run(design, situation, task.start, way.presses))
      == marked_among(design, task.steps)
  } by {
    if result is :way(way) {
      task_ways.only_steps_change_the_trip(design, situation, task, way.presses)
    }
  }

  ways = ways_to_stages(design, situation, task)
  best = ways.keys().min_by(stage => (-stage.done, ways[stage].time, ways[stage].presses.size))
    else panic("the start is a stage")
  if best.done == task.steps.size { :way(ways[best]) } else { :stuck(best.done) }
}

// This is Dijkstra's search. No press undoes a step, so it finishes with each before the next.
fn ways_to_stages(design: Design, situation: Situation, task: Task) -> Map<Stage, TimedWay> {
  claim has_quickest_to_stages(result, design, situation, task)
  claim terminates
  claim never panics

  start = Stage { mode: task.start, done: 0 }
  var ways = Map<Stage, TimedWay>(), waiting = Set<Stage>()
  ways[start] = TimedWay { presses: [], time: 0 }
  waiting.add(start)
  spec stages = all_stages(design)
  while not waiting.is_empty() {
    decreases (stages_left(stages, ways), total_time(ways), total_presses(ways), waiting.size)
    invariant every other in waiting { ways.has(other) }
    invariant has_way_as_quick(ways, start, 0, 0)
    invariant every other, known in ways { leads_to(design, situation, task, known, other) }
    invariant every other, known in ways {
      waiting.has(other) or is_settled(design, situation, task, ways, other, known)
    }

    prove every _, known in ways { known.time >= 0 }
    prove total_time(ways) >= 0 and total_presses(ways) >= 0 and stages_left(stages, ways) >= 0
    spec waiting_first = waiting.size
    stage = first_waiting(waiting, ways)
    waiting.swap_remove(stage)
    prove waiting.size < waiting_first
    way = copy ways[stage]
    spec (ways_before, waiting_before) = (ways, waiting.size)
    for at, input in Input.all {
      invariant every other in waiting { ways.has(other) }
      invariant is_better(stages, ways, ways_before)
        or (identical(ways, ways_before) and waiting.size == waiting_before)
      invariant has_way_as_quick(ways, start, 0, 0)
      invariant ways.get(stage) == way
      invariant every other, known in ways { leads_to(design, situation, task, known, other) }
      invariant every other, known in ways {
        other == stage
          or waiting.has(other)
          or is_settled(design, situation, task, ways, other, known)
      }

      invariant every tried: Input {
        Int(tried) >= at or is_tried(design, situation, task, ways, stage, way, tried)
      }

      next = stage_after(design, situation, task, stage, input) else continue
      time = way.time + design.times.of_press(input, changes_mode: next.mode != stage.mode)
      if ways.get(next) is some(known) and known.is_as_good_as(time, way.presses.size + 1) {
        continue
      }

      proof the_last_press(design, situation, task, way.presses + [input])
      spec before = ways
      ways[next] = TimedWay { presses: way.presses + [input], time }
      waiting.add(next)
      proof a_better_way_is_progress(design, before, ways, next)
    }
  }

  prove every presses: List<Input> { is_matched(design, situation, task, ways, presses) } by {
    settled_ways_are_quickest(design, situation, task, ways, presses)
  }

  ways
}

fn first_waiting(waiting: Set<Stage>, ways: Map<Stage, TimedWay>) -> Stage {
  require not waiting.is_empty() and every stage in waiting { ways.has(stage) }
  claim waiting.has(result)

  waiting.keys().min_by(stage => (stage.done, ways[stage].time, ways[stage].presses.size))
    else panic("one is waiting")
}

fn TimedWay.is_as_good_as(self, time: Tenths, presses: Int) -> Bool {
  @time < time or (@time == time and @presses.size <= presses)
}
