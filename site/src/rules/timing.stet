// The quickest way through a task.
import ./controls { Input }
import ./design { Design, ModeId, Situation, Task }
import ./routes { is_allowed }
import ./task_ways { is_way_through, keeps_turn, steps_done, time_taken }
import ./times { Tenths }

pub data TimedWay { presses: List<Input>, time: Tenths }

// `stuck` has the index of the earliest step that no way gets through.
pub type Timing = way(TimedWay) | stuck(Size)

// The mode that's showing, and how many of the task's steps are done.
pub data Stage { mode: ModeId, done: Size }

// Returns none if the press changes the trip out of turn.
pub fn stage_after(
  design: Design,
  situation: Situation,
  task: Task,
  stage: Stage,
  input: Input,
) -> Stage? {
  command = design.runs(stage.mode, input, situation) else return stage
  is_due = stage.done < task.steps.size and task.steps[stage.done] == command
  if not is_due and design.commands[command].changes_trip { return none }
  Stage {
    mode: design.mode_after(stage.mode, input, situation),
    done: if is_due { stage.done + 1 } else { stage.done },
  }
}

pub spec fn is_timing(timing: Timing, design: Design, situation: Situation, task: Task) -> Bool {
  match timing {
    // The way is real, and so is its time. Any other is slower, or has at least as many presses.
    :way(way) => is_way_through(design, situation, task, way.presses)
      and is_allowed(design, situation, task.start, way.presses)
      and way.time == time_taken(design, situation, task.start, way.presses)
      and every other: List<Input> {
        if is_way_through(design, situation, task, other) {
          time = time_taken(design, situation, task.start, other)
          way.time < time or (way.time == time and way.presses.size <= other.size)
        }
      }

    // Some presses get as far as that step, and none get through it.
    :stuck(step) => step < task.steps.size
      and (any presses: List<Input> {
        keeps_turn(design, situation, task, presses)
          and steps_done(design, situation, task, presses) == step
      })
      and every presses: List<Input> {
        if keeps_turn(design, situation, task, presses) {
          steps_done(design, situation, task, presses) <= step
        }
      }
  }
}

pub fn quickest(design: Design, situation: Situation, task: Task) -> Timing {
  claim is_timing(result, design, situation, task)

  ways = ways_to_stages(design, situation, task)
  best = ways.keys().min_by(stage => (-stage.done, ways[stage].time, ways[stage].presses.size))
    else panic("the start is a stage")
  if best.done == task.steps.size { :way(ways[best]) } else { :stuck(best.done) }
}

// This is Dijkstra's search. No press undoes a step, so it finishes with each before the next.
fn ways_to_stages(design: Design, situation: Situation, task: Task) -> Map<Stage, TimedWay> {
  claim terminates
  claim never panics

  start = Stage { mode: task.start, done: 0 }
  var ways = Map<Stage, TimedWay>(), waiting = Set.of([start])
  ways[start] = TimedWay { presses: [], time: 0 }
  while first_waiting(waiting, ways) is some(stage) {
    waiting.swap_remove(stage)
    way = copy ways[stage]
    for input in Input.all {
      next = stage_after(design, situation, task, stage, input) else continue
      time = way.time + design.times.of_press(input, changes_mode: next.mode != stage.mode)
      if ways.get(next) is some(known) and known.is_as_good_as(time, way.presses.size + 1) {
        continue
      }

      ways[next] = TimedWay { presses: way.presses + [input], time }
      waiting.add(next)
    }
  }

  ways
}

fn first_waiting(waiting: Set<Stage>, ways: Map<Stage, TimedWay>) -> Stage? {
  waiting.keys().min_by(stage => (stage.done, ways[stage].time, ways[stage].presses.size))
}

fn TimedWay.is_as_good_as(self, time: Tenths, presses: Int) -> Bool {
  @time < time or (@time == time and @presses.size <= presses)
}
