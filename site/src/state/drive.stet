// The test drive. Only its presses are kept, so a change to the design replays them.
import ../rules/controls { Input }
import ../rules/design { CommandId, ModeId, Situation }
import ../rules/replay { replay }
import ./choice { Subject, choice }
import ./workspace

pub var situation = Situation.driving
live chosen_start = choice()
live chosen_goal = choice()
var presses: List<Input> = []

// The input that a demonstration is about to use.
var cue: Input? = none

pub live start = @chosen_start.mode
pub live goal = @chosen_goal.command
pub live steps = replay(workspace.design, @situation, @start, @presses)
pub live mode = @steps.last()?.mode else @start
pub live lit = if demonstrate.running { @cue } else { none }

pub fn press(input: Input) {
  demonstrate.stop()
  @presses.push(input)
}

pub fn start_from(mode: ModeId) {
  demonstrate.stop()
  @chosen_start.choose(:mode(mode))
  @presses = []
}

// The screen stays as it is when the car stops or pulls away, and the count begins again from
// there.
pub fn set_situation(chosen: Situation) {
  if chosen == @situation { return }
  start_from(@mode)
  @situation = chosen
}

pub fn set_goal(command: CommandId?) {
  start_from(@mode)
  @chosen_goal.choose(command.map(id => Subject.command(id)))
}

// Plays the shortest way to the goal. It looks that up at each press, since the design may change.
pub action demonstrate() {
  restart if running

  @presses = []
  while next_press() is some(input) {
    @cue = input
    await sleep(700ms)
    @cue = none
    @presses.push(input)
    await sleep(400ms)
  }
}

fn next_press() -> Input? {
  command = try @goal
  if @steps.any(step => step.outcome == :ran(command)) { return none }
  (try workspace.survey.way_to_command(command, @mode, @situation)).first()
}
