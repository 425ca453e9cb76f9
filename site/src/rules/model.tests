// Tangled designs, and a slow, plain model of README.md's rules to judge them by. The model reads
// only a design's fields, so that it shares no mistake with the code or with its claims.
import random
import ./controls { Input }
import ./design { Command, CommandId, Design, Effect, ModeId, Situation, Task, TaskId, the_map }
import ./review { Finding }
import ./times { Seconds, Time, Times }

const inputs: List<Input> = [:back, :ok, :turn_right, :hold_knob]

// The ids have gaps and are out of order, as they may be after deletions.
const modes: List<ModeId> = [the_map, ModeId(7), ModeId(2), ModeId(9), ModeId(4)]

pub fn tangled_design(seed: u32) -> Design {
  var dice = random.new(seed), design = Design("Tangle {seed}")
  design.urgent_limit = 1 + dice.below(3)
  for id in modes { design.put_mode(id, "", the_map, :list) }
  for id in modes {
    design.put_mode(id, "Mode {Int(id)}", modes[dice.below(modes.size)], :list)
  }

  commands = List.filled_by(10, i => CommandId(30 - 2 * i))
  for id in commands {
    effect: Effect = match dice.below(6) {
      0 => :stays
      1 => :goes_back
      else => :opens(modes[dice.below(modes.size)])
    }

    (is_locked, is_urgent) = (dice.below(4) == 0, dice.below(3) == 0)
    design.put_command(id, Command { name: "Command {Int(id)}", effect, is_locked, is_urgent })
  }

  for mode in modes {
    for input in inputs {
      if dice.below(5) == 0 { continue }
      design.assign(mode, input, commands[dice.below(commands.size)])
      if dice.below(3) == 0 { design.assign(mode, input, design.assigned(the_map, input)) }
      design.set_deliberate(mode, input, dice.below(8) == 0)
    }
  }

  for id in commands {
    design.put_command(id, Command { ..design.commands[id], changes_trip: dice.below(3) == 0 })
  }

  design
}

// Like that, but with many equally short ways, and with half of the commands marked.
pub fn crowded_design(seed: u32) -> Design {
  var dice = random.new(seed), design = Design("Crowd {seed}")
  for number in 1..9 {
    design.put_mode(ModeId(number), "Mode {number}", ModeId(number / 2), :list)
  }

  for number in 0..24 {
    design.put_command(CommandId(number), Command {
      name: "Command {number}",
      effect: if number < 18 {
        :opens(ModeId(number / 2))
      } else if number < 21 {
        :goes_back
      } else {
        :stays
      },
      is_locked: dice.below(6) == 0,
      changes_trip: dice.below(2) == 0,
    })
  }

  for number in 0..9 {
    for input in inputs {
      design.assign(ModeId(number), input, CommandId(dice.below(24)))
    }
  }

  design
}

// A tangled design, with times and tasks. The times are small, so that ways often tie, and most
// steps are taken from a walk through the design, so that many tasks can be done.
pub fn timed_design(seed: u32) -> Design {
  var dice = random.new(seed), design = tangled_design(seed)
  times = List.filled_by(4, _ => Time(Seconds.units(1 + dice.below(4))))
  limit = Time(Seconds.units(5 + dice.below(20)))
  design.times = Times {
    press: times[0],
    hold: times[1],
    click: times[2],
    reading: times[3],
    limit,
  }

  for number in [5, 1, 8, 3] {
    start = modes[dice.below(modes.size)]
    var mode = start, steps = List<CommandId?>()
    for _ in 0..dice.below(8) {
      (command, next) = press(design, :parked, mode, inputs[dice.below(inputs.size)]) else continue
      if dice.below(3) > 0 { steps.push(command) }
      mode = next
    }

    if steps.is_empty() or dice.below(4) == 0 {
      steps.insert(dice.below(steps.size + 1), design.commands.keys().get(dice.below(12)))
    }

    is_parked_only = dice.below(4) == 0
    design.put_task(TaskId(number), Task { name: "Task {number}", start, is_parked_only, steps })
  }

  design
}

// What a press runs and where it leads, or none if its slot is empty or it's refused.
pub fn press(
  design: Design,
  situation: Situation,
  mode: ModeId,
  input: Input,
) -> (CommandId, ModeId)? {
  slot = try design.modes[mode].slots.get(input)
  command = design.commands[slot.command]
  if situation == :driving and command.is_locked { return none }
  next = match command.effect {
    :stays => mode
    :goes_back => design.modes[mode].parent
    :opens(target) => target
  }

  (slot.command, next)
}

pub type Goal = mode(ModeId) | command(CommandId)

// Tries every run of one press, then of two, and so on. No shortest way visits a mode twice.
pub fn fewest(design: Design, situation: Situation, from: ModeId, goal: Goal) -> Int? {
  if goal == :mode(from) { return 0 }
  var showing = Set.of([from])
  for presses in 1..=design.modes.size {
    var next = Set<ModeId>()
    for mode in showing {
      for input in Input.all {
        (command, after) = press(design, situation, mode, input) else continue
        if goal == :command(command) or goal == :mode(after) { return presses }
        next.add(after)
      }
    }

    showing = next
  }

  none
}

// The marked command of each press that counts, or none if a press is empty or refused.
pub fn marked_on(
  design: Design,
  situation: Situation,
  from: ModeId,
  goal: Goal,
  presses: [Input],
) -> List<CommandId>? {
  var mode = from, marked = List<CommandId>()
  for at, input in presses {
    (command, next) = try press(design, situation, mode, input)
    is_asked_for = goal is :command(_) and at == presses.size - 1
    if design.commands[command].changes_trip and not is_asked_for { marked.push(command) }
    mode = next
  }

  marked
}

// Every run of just this many presses that gets to the goal, in the inputs' order.
fn runs_to(
  design: Design,
  situation: Situation,
  from: ModeId,
  goal: Goal,
  count: Int,
) -> List<List<Input>> {
  var found = List<List<Input>>()
  for input in Input.all {
    (command, next) = press(design, situation, from, input) else continue
    if count > 1 {
      for rest in runs_to(design, situation, next, goal, count - 1) { found.push([input] + rest) }
    } else if goal == :command(command) or goal == :mode(next) {
      found.push([input])
    }
  }

  found
}

// Of all the shortest ways, the first that changes the trip the fewest times.
pub fn chosen_way(design: Design, situation: Situation, from: ModeId, goal: Goal) -> List<Input>? {
  if goal == :mode(from) { return [] }
  runs_to(design, situation, from, goal, try fewest(design, situation, from, goal))
    .min_by(way => (marked_on(design, situation, from, goal, way) else panic("it's a way")).size)
}

// The modes from which a driver can get to the map with no marked command, found from the map
// outward.
pub fn modes_with_harmless_exit(design: Design) -> Set<ModeId> {
  var harmless = Set.of([the_map])
  for _ in 0..design.modes.size {
    for mode, _ in design.modes {
      for input in Input.all {
        (command, next) = press(design, :driving, mode, input) else continue
        if harmless.has(next) and not design.commands[command].changes_trip { harmless.add(mode) }
      }
    }
  }

  harmless
}

// Whether a driver can run the command in `most` presses or fewer, with no marked command before
// it. It tries every run of presses.
pub fn has_harmless_way(design: Design, from: ModeId, command: CommandId, most: Int) -> Bool {
  most > 0 and Input.all.any(input => {
    (ran, next) = press(design, :driving, from, input) else return false
    ran == command
      or (not design.commands[ran].changes_trip
        and has_harmless_way(design, next, command, most - 1))
  })
}

pub fn tenths(design: Design, input: Input, from: ModeId, to: ModeId) -> Int {
  own = if input.label.starts_with("Hold") {
    design.times.hold
  } else if input.label.starts_with("Turn") {
    design.times.click
  } else {
    design.times.press
  }

  own.units + if from == to { 0 } else { design.times.reading.units }
}

// The least (tenths, presses) in which the first `count` steps can be run. It tries every press
// from everywhere until nothing improves. A press that runs the due step may count as it or not.
pub fn quickest(design: Design, situation: Situation, task: Task, count: Int) -> (Int, Int)? {
  var best = Map<(ModeId, Int), (Int, Int)>(), before = copy best
  best[(task.start, 0)] = (0, 0)
  while best != before {
    before = copy best
    for (mode, done), (time, presses) in before {
      for input in Input.all {
        (command, next) = press(design, situation, mode, input) else continue
        cost = (time + tenths(design, input, mode, next), presses + 1)
        var places = List<(ModeId, Int)>()
        if done < count and task.steps[done] == command { places.push((next, done + 1)) }
        if not design.commands[command].changes_trip { places.push((next, done)) }
        for place in places { best[place] = min(best.get(place) else cost, cost) }
      }
    }
  }

  design.modes.keys().filter_map(mode => best.get((mode, count))).min()
}

// The number of the earliest step that no way gets through.
pub fn blocked_step(design: Design, situation: Situation, task: Task) -> Int? {
  for number in 1..=task.steps.size {
    if quickest(design, situation, task, number) is none { return number }
  }

  none
}

// The tenths that these presses take, or none if they aren't a way through the task.
pub fn follow(design: Design, situation: Situation, task: Task, presses: [Input]) -> Int? {
  var mode = task.start, left = task.steps.reversed(), time = 0
  for input in presses {
    (command, next) = try press(design, situation, mode, input)
    if left.last() is some(due) and due == command {
      _ = left.pop()
    } else if design.commands[command].changes_trip {
      return none
    }

    time += tenths(design, input, mode, next)
    mode = next
  }

  if left.is_empty() { time } else { none }
}

pub fn counted_modes(design: Design) -> List<ModeId> {
  design.modes.keys().filter(mode => {
    fewest(design, :parked, the_map, :mode(mode)) is not none
      and fewest(design, :driving, mode, :mode(the_map)) is not none
  })
}

pub fn costly_modes(design: Design, command: CommandId) -> List<ModeId> {
  counted_modes(design)
    .filter(mode => not has_harmless_way(design, mode, command, design.urgent_limit))
}

pub fn worst(design: Design, command: CommandId) -> Int? {
  var most = 0
  for mode in counted_modes(design) {
    most = max(most, try fewest(design, :driving, mode, :command(command)))
  }

  most
}

fn has(design: Design, mode: ModeId, input: Input, command: CommandId) -> Bool {
  design.modes[mode].slots.get(input)?.command == command
}

fn votes(design: Design, input: Input, command: CommandId) -> Int {
  design.modes.count((mode, _) => has(design, mode, input, command))
}

pub fn home(design: Design, command: CommandId) -> Input? {
  var best: Input? = none, most = 0
  for mode, _ in design.modes {
    for input in Input.all {
      if has(design, mode, input, command) and votes(design, input, command) > most {
        (best, most) = (input, votes(design, input, command))
      }
    }
  }

  best
}

pub fn findings(design: Design) -> List<Finding> {
  var found = List<Finding>()
  for mode, _ in design.modes {
    if fewest(design, :parked, mode, :mode(the_map)) is none {
      found.push(:trap(mode))
    } else if fewest(design, :driving, mode, :mode(the_map)) is none {
      found.push(:driving_trap(mode))
    }
  }

  harmless = modes_with_harmless_exit(design)
  for mode, _ in design.modes {
    if fewest(design, :driving, mode, :mode(the_map)) is not none and not harmless.has(mode) {
      found.push(:costly_exit(mode))
    }
  }

  for id, command in design.commands {
    is_near = worst(design, id) is some(most) and most <= design.urgent_limit
    if command.is_urgent and not is_near { found.push(:buried(id)) }
  }

  for id, command in design.commands {
    if command.is_urgent
        and not found.has(:buried(id))
        and not costly_modes(design, id).is_empty() {
      found.push(:costly_way(id))
    }
  }

  for id, task in design.tasks {
    driving = quickest(design, :driving, task, task.steps.size)
    if quickest(design, :parked, task, task.steps.size) is none {
      found.push(:impossible(id))
    } else if not task.is_parked_only and driving is none {
      found.push(:undrivable(id))
    } else if not task.is_parked_only
        and driving is some((time, _))
        and time > design.times.limit.units {
      found.push(:too_slow(id))
    }
  }

  for id, mode in design.modes {
    for input in Input.all {
      slot = mode.slots.get(input) else continue
      if slot.is_deliberate { continue }
      rivals = design.commands.keys().filter(other => other != slot.command)
      filled = design.commands.keys().sum(any_command => votes(design, input, any_command))
      if rivals.any(other => votes(design, input, other) > filled / 2) {
        found.push(:odd(id, input))
      } else if home(design, slot.command) is some(usual)
          and not has(design, id, usual, slot.command) {
        found.push(:moved(id, input))
      }
    }
  }

  for mode, _ in design.modes {
    if fewest(design, :parked, the_map, :mode(mode)) is none { found.push(:never_opened(mode)) }
  }

  for id, command in design.commands {
    is_parked_only = fewest(design, :parked, the_map, :command(id)) is not none
      and fewest(design, :driving, the_map, :command(id)) is none
    if is_parked_only and not command.is_locked and not command.is_urgent {
      found.push(:behind_lock(id))
    }
  }

  if design.commands.any((id, _) => home(design, id) is none) { found.push(:unassigned) }
  found
}
