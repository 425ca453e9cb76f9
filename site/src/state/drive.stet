// The test drive. Only its presses are kept, so a change to the design replays them.
import ../rules/attempt { Attempt, attempt }
import ../rules/controls { Input }
import ../rules/design { ModeId, Situation, TaskId, the_map }
import ../rules/replay { replay }
import ./choice { Subject, choice }
import ./workspace

pub var situation = Situation.driving
live chosen_start = choice()
live chosen_goal = choice()
var presses: List<Input> = []

// The input that a demonstration is about to use.
var cue: Input? = none

// The goal is a command or a task, or neither.
pub live goal = @chosen_goal.command
pub live task_goal = @chosen_goal.task_id
live task_start = @task_goal.map(id => workspace.design.tasks[id].start)

pub live start = @task_start else @chosen_start.mode
pub live steps = replay(workspace.design, @situation, @start, @presses)
pub live mode = @steps.last()?.mode else @start
pub live lit = if demonstrate.running { @cue } else { none }

pub fn attempt_at(id: TaskId) -> Attempt {
  attempt(workspace.design, @situation, workspace.design.tasks[id], @presses)
}

pub fn press(input: Input) {
  demonstrate.stop()
  @presses.push(input)
}

pub fn start_from(mode: ModeId) {
  demonstrate.stop()
  @chosen_start.choose(:mode(mode))
  @presses = []
}

pub fn start_over() { start_from(@task_start else the_map) }

// The screen stays as it is when the car stops or pulls away, and the count begins again from
// there. A task begins again from its own start.
pub fn set_situation(chosen: Situation) {
  if chosen == @situation { return }
  start_from(@task_start else @mode)
  @situation = chosen
}

pub fn set_goal(subject: Subject?) {
  showing = @mode
  @chosen_goal.choose(subject)
  start_from(@task_start else showing)
}

// Plays the best way to the goal. It looks that up at each press, since the design may change.
pub action demonstrate() {
  restart if running

  @presses = []
  while next_press() is some(input) {
    @cue = input
    await sleep(700ms)
    @cue = none
    @presses.push(input)
    await sleep(400ms)
  }
}

fn next_press() -> Input? {
  if @task_goal is some(id) {
    // If a change has made another way the quickest, the demonstration stops.
    :way(way) = workspace.survey.timing(id, @situation) else return none
    return if way.presses.starts_with(@presses) { way.presses.get(@presses.size) } else { none }
  }

  command = try @goal
  if @steps.any(step => step.outcome == :ran(command)) { return none }
  (try workspace.survey.way_to_command(command, @mode, @situation)).first()
}
