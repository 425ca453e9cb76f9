// The phrases that several views share.
import ../rules/controls { Input }
import ../rules/counts { Count }
import ../rules/design { CommandId, Design, Effect, Task }
import ../rules/times { Tenths }
import ../rules/timing { TimedWay }

pub fn effect(design: Design, what: Effect) -> Text {
  match what {
    :stays => "Stays put"
    :goes_back => "Goes back"
    :opens(mode) => "Opens {design.modes[mode].name}"
  }
}

pub fn presses(count: Int) -> Text { count.with_noun("press", "presses") }

pub fn way(inputs: [Input]) -> Text { inputs.map(input => input.label).join(" → ") }

pub fn warning(design: Design, commands: [CommandId]) -> Text {
  "changes the trip: {commands.map(id => design.commands[id].name).join(", ")}"
}

pub fn seconds(time: Tenths) -> Text { "{time / 10}.{time % 10} s" }

pub fn time_and_presses(timed: TimedWay) -> Text {
  "{seconds(timed.time)}, {presses(timed.presses.size)}"
}

pub fn step(design: Design, command: CommandId?) -> Text {
  command.map(id => copy design.commands[id].name) else "(gap)"
}

pub fn numbered_step(design: Design, task: Task, index: Int) -> Text {
  match task.steps[index] {
    some(id) => "step {index + 1}, {design.commands[id].name}"
    none => "step {index + 1}, a gap where a command was deleted"
  }
}

pub fn count(found: Count) -> Text {
  match found {
    :presses(number) => "{number}"
    :locked => "Locked"
    :no_way => "No way"
  }
}
