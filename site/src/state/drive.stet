// The test drive. Only its presses are kept, so a change to the design replays them.
import ../rules/controls { Input }
import ../rules/design { CommandId, ModeId, Situation, the_map }
import ../rules/replay { replay }
import ./workspace

pub var situation = Situation.driving
var chosen_start = the_map
var chosen_goal: CommandId? = none
var presses: List<Input> = []

// The input that a demonstration is about to use.
var cue: Input? = none

pub live start = workspace.or_the_map(@chosen_start)

pub live goal = if @chosen_goal is some(id) and workspace.design.commands.has(id) {
  @chosen_goal
} else {
  none
}

pub live steps = replay(workspace.design, @situation, @start, @presses)
pub live mode = @steps.last()?.mode else @start
pub live lit = if demonstrate.running { @cue } else { none }

pub fn press(input: Input) {
  demonstrate.stop()
  @presses.push(input)
}

pub fn start_from(mode: ModeId) {
  demonstrate.stop()
  @chosen_start = mode
  @presses = []
}

// The screen stays as it is when the car stops or pulls away, and the count begins again from
// there.
pub fn set_situation(chosen: Situation) {
  if chosen == @situation { return }
  start_from(@mode)
  @situation = chosen
}

pub fn set_goal(command: CommandId?) {
  start_from(@mode)
  @chosen_goal = command
}

// Plays the shortest way to the goal. It looks that up at each press, since the design may change.
pub action demonstrate() {
  restart if running

  @presses = []
  while next_press() is some(input) {
    @cue = input
    await sleep(700ms)
    @cue = none
    @presses.push(input)
    await sleep(400ms)
  }
}

fn next_press() -> Input? {
  command = try @goal
  if @steps.any(step => step.outcome == :ran(command)) { return none }
  (try workspace.survey.way_to_command(command, @mode, @situation)).first()
}
