// The test drive. Only its presses are kept, so a change to the design replays them.
import ../rules/attempt { Attempt, attempt }
import ../rules/controls { Input }
import ../rules/design { CommandId, ModeId, Situation, TaskId, the_map }
import ../rules/replay { replay }
import ./choice { Subject, choice }
import ./workspace

pub type Goal = command(CommandId) | task(TaskId)

fn Goal.subject(self) -> Subject {
  match self {
    :command(id) => :command(id)
    :task(id) => :task(id)
  }
}

pub var situation = Situation.driving
live chosen_start = choice<ModeId>(id => :mode(id))
live chosen_goal = choice<Goal>(goal => goal.subject())
var presses: List<Input> = []

// The input that a demonstration is about to use.
var cue: Input? = none

pub live goal = @chosen_goal.current

live task_start: ModeId? = if @goal is some(:task(id)) {
  workspace.design.tasks[id].start
} else {
  none
}

pub live start = @task_start else @chosen_start.current else the_map
pub live trail = replay(workspace.design, @situation, @start, @presses)
pub live mode = @trail.last()?.mode else @start
pub live lit = if demonstrate.running { @cue } else { none }

// The shortest way to a command, or the quickest through a task.
pub fn best_way() -> List<Input>? {
  match try @goal {
    :command(id) => workspace.survey.way_to_command(id, @start, @situation)
    :task(id) => {
      :way(way) = workspace.survey.timing(id, @situation) else return none
      way.presses
    }
  }
}

pub fn attempt_at(id: TaskId) -> Attempt {
  attempt(workspace.design, @situation, workspace.design.tasks[id], @presses)
}

pub fn press(input: Input) {
  demonstrate.stop()
  @presses.push(input)
}

pub fn start_from(mode: ModeId) {
  demonstrate.stop()
  @chosen_start.choose(mode)
  @presses = []
}

pub fn start_over() { start_from(@task_start else the_map) }

// The screen stays as it is when the car stops or pulls away, and the count begins again from
// there. A task begins again from its own start.
pub fn set_situation(chosen: Situation) {
  if chosen == @situation { return }
  start_from(@task_start else @mode)
  @situation = chosen
}

pub fn set_goal(goal: Goal?) {
  showing = @mode
  @chosen_goal.choose(goal)
  start_from(@task_start else showing)
}

// Plays the best way to the goal. It looks that up at each press, since the design may change.
pub action demonstrate() {
  restart if running

  @presses = []
  while next_press() is some(input) {
    @cue = input
    await sleep(700ms)
    @cue = none
    @presses.push(input)
    await sleep(400ms)
  }
}

fn next_press() -> Input? {
  match try @goal {
    :command(id) => {
      if @trail.any(made => made.outcome == :ran(id)) { return none }
      (try workspace.survey.way_to_command(id, @mode, @situation)).first()
    }

    // If a change has made another way the quickest, the demonstration stops.
    :task(_) => {
      way = try best_way()
      if way.starts_with(@presses) { way.get(@presses.size) } else { none }
    }
  }
}
