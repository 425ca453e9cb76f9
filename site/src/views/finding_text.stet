// Each finding in words, for the review panel and the printed sheet.
import ../rules/controls { Input }
import ../rules/counts
import ../rules/design { CommandId, Design, ModeId, Situation, TaskId, the_map }
import ../rules/fixes { Fix }
import ../rules/habits
import ../rules/reach
import ../rules/review { Finding }
import ../rules/survey { Survey }
import ./wording

pub table Kind | label: Str     | tone: Literal {
  trap         | "Trap"         | "danger"
  costly_exit  | "Costly exit"  | "danger"
  buried       | "Buried"       | "danger"
  costly_way   | "Costly way"   | "danger"
  task         | "Task"         | "danger"
  inconsistent | "Inconsistent" | "warning"
  out_of_reach | "Out of reach" | "muted"
}

pub fn kind(finding: Finding) -> Kind {
  match finding {
    :trap(_) | :driving_trap(_) => :trap
    :costly_exit(_) => :costly_exit
    :buried(_) => :buried
    :costly_way(_) => :costly_way
    :impossible(_) | :undrivable(_) | :too_slow(_) => :task
    :odd(_, _) | :moved(_, _) => :inconsistent
    :behind_lock(_) | :never_opened(_) | :unassigned => :out_of_reach
  }
}

pub fn title(design: Design, finding: Finding) -> Text {
  match finding {
    :trap(mode) => "{design.modes[mode].name} has no way back to the map"
    :driving_trap(mode) => "{design.modes[mode].name} has no way back while driving"
    :costly_exit(mode) => "{design.modes[mode].name} has no way back without changing the trip"
    :buried(command) => "{design.commands[command].name} is urgent, but too far away"
    :costly_way(command) =>
      "{design.commands[command].name} is urgent, but getting to it changes the trip"
    :impossible(task) => "{design.tasks[task].name} can't be done"
    :undrivable(task) => "{design.tasks[task].name} can't be done while driving"
    :too_slow(task) => "{design.tasks[task].name} takes too long while driving"
    :odd(mode, input) => "{input.label} does something else in {design.modes[mode].name}"
    :moved(mode, input) => "{name_on(design, mode, input)} moves in {design.modes[mode].name}"
    :behind_lock(command) => "{design.commands[command].name} is behind a locked step"
    :never_opened(mode) => "{design.modes[mode].name} can't be opened"
    :unassigned =>
      "{reach.unassigned(design).size.with_noun("command is", "commands are")} on no slot"
  }
}

pub fn detail(survey: Survey, finding: Finding) -> Text {
  design = survey.design
  match finding {
    :trap(_) => "No presses lead from here to the map, whether the car is parked or moving."
    :driving_trap(mode) => {
      way = counts.directions_to_mode(survey, the_map, mode, :parked)
        else panic("it's no trap when parked")
      warning = if way.warning.is_empty() {
        ""
      } else {
        " That {wording.warning(design, way.warning)}."
      }

      "Parked, the way back is {wording.way(way.presses)}.{warning} If the car pulls away first, every way back has a locked step."
    }
    :costly_exit(mode) => {
      way = counts.directions_to_mode(survey, the_map, mode, :driving)
        else panic("it's no trap while driving")
      marked = way.warning.map(id => "“{design.commands[id].name}”")
      "While driving, every way back changes the trip. The shortest is {wording.way(way.presses)}, which runs {marked.join(" and ")}."
    }
    :buried(command) => buried_detail(survey, command)
    :costly_way(command) => {
      modes = reach.costly_from(survey, command).map(mode => design.modes[mode].name).join(", ")
      "The limit while driving is {wording.presses(design.urgent_limit)}. From {modes}, every way within it changes the trip."
    }
    :impossible(task) =>
      "Even when parked, no way gets through {blocked_step(survey, task, :parked)}."
    :undrivable(task) =>
      "While driving, no way gets through {blocked_step(survey, task, :driving)}."
    :too_slow(task) => {
      :way(way) = survey.timing(task, :driving) else panic("a driver can do it")
      "It takes {wording.seconds(way.time)}, and the limit is {design.times.limit} s. The quickest way is {wording.way(way.presses)}."
    }
    :odd(mode, input) => {
      usual = habits.usual_command(design, input) else panic("an odd input has a usual command")
      among = if habits.shared_command(design, input) == usual {
        "{design.modes.size} modes"
      } else {
        "{habits.times_filled(design, input)} modes where it's filled"
      }

      "{input.label} is “{design.commands[usual].name}” in {habits.times_on(design, input, usual)} of the {among}, but here it's “{name_on(design, mode, input)}”."
    }
    :moved(mode, input) => {
      command = design.modes[mode].slots[input].command
      usual = habits.usual_input(design, command) else panic("the command is on a slot")
      "It's on {usual.label} in {habits.times_on(design, usual, command).with_noun("other mode", "other modes")}, but here it's on {input.label}."
    }
    :behind_lock(_) => "It's allowed while driving, but a driver can't get to it from the map."
    :never_opened(_) => "No presses lead here from the map, even when parked."
    :unassigned => "{reach.unassigned(design).map(id => design.commands[id].name).join(", ")}."
  }
}

pub fn advice(design: Design, fix: Fix) -> Text {
  match fix {
    :fill(command, input, modes) => {
      names = modes.map(mode => design.modes[mode].name).join(", ")
      "Put “{design.commands[command].name}” on {input.label} in {names}."
    }
    :displace(command, input, mode, spare) => match design.command_on(mode, input) {
      some(other) => "Put “{design.commands[command].name}” on {input.label}, and move “{other.name}” to {spare.label}."
      none => "Move “{design.commands[command].name}” to {input.label}."
    }
  }
}

fn name_on(design: Design, mode: ModeId, input: Input) -> Text {
  design.commands[design.modes[mode].slots[input].command].name
}

fn blocked_step(survey: Survey, task: TaskId, situation: Situation) -> Text {
  :stuck(index) = survey.timing(task, situation) else panic("the task can't be done")
  wording.numbered_step(survey.design, survey.design.tasks[task], index)
}

fn buried_detail(survey: Survey, command: CommandId) -> Text {
  design = survey.design
  if design.commands[command].is_locked {
    return "It's also locked while driving, so a driver can never use it."
  }

  var modes_by_count = Map<Text, List<Text>>()
  for mode in reach.too_far_from(survey, command) {
    count = match survey.way_to_command(command, mode, :driving) {
      some(way) => "It takes {way.size}"
      none => "There's no way"
    }

    modes_by_count.get_or_insert(count, []).push(design.modes[mode].name)
  }

  counts = modes_by_count.map((count, modes) => "{count} from {modes.join(", ")}.")
  "The limit while driving is {wording.presses(design.urgent_limit)}. {counts.join(" ")}"
}
