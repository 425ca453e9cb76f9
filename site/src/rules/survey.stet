// A design, with the shortest ways from each of its modes and the quickest through each of its
// tasks. Every count and time on the page is read from here.
import ./controls { Input }
import ./design { CommandId, Design, ModeId, Situation, TaskId, the_map }
import ./faults { can_leave_harmlessly, is_harmlessly_within }
import ./harmless_ways { are_harmless_ways }
import ./routes {
  CountedWay, ends_in, ends_with, is_allowed, lead_up, times_changed, ways_to_commands,
  ways_to_modes,
}
import ./timing { Timing, is_timing, quickest }

type Ways { to_modes: Map<ModeId, CountedWay>, to_commands: Map<CommandId, CountedWay> }

type Timings { parked: Timing, driving: Timing }

pub type Survey {
  pub readonly design: Design,
  parked: Map<ModeId, Ways>,
  driving: Map<ModeId, Ways>,
  harmless: Map<ModeId, Map<ModeId, CountedWay>>,
  timings: Map<TaskId, Timings>,
}
  // The ways are always those of this very design.
  claim covers(@parked, @design, :parked) and covers(@driving, @design, :driving)
  claim every from, _ in @design.modes {
    @harmless.get(from) is some(ways) and are_harmless_ways(ways, @design, from)
  }
  claim covers_tasks(@timings, @design)

spec fn covers(table: Map<ModeId, Ways>, design: Design, situation: Situation) -> Bool {
  every from, _ in design.modes {
    table.get(from) is some(ways) and are_shortest(ways, design, situation, from)
  }
}

spec fn are_shortest(ways: Ways, design: Design, situation: Situation, from: ModeId) -> Bool {
  routes.has_shortest_to_modes(ways.to_modes, design, situation, from)
    and routes.has_shortest_to_commands(ways.to_commands, design, situation, from)
}

fn from_each_mode(design: Design, situation: Situation) -> Map<ModeId, Ways> {
  claim covers(result, design, situation)

  var table = Map<ModeId, Ways>()
  for from, _ in design.modes {
    to_modes = ways_to_modes(design, situation, from)
    to_commands = ways_to_commands(design, situation, from, to_modes)
    table[from] = Ways { to_modes, to_commands }
  }

  table
}

spec fn covers_tasks(table: Map<TaskId, Timings>, design: Design) -> Bool {
  every id, task in design.tasks {
    table.get(id) is some(timings)
      and is_timing(timings.parked, design, :parked, task)
      and is_timing(timings.driving, design, :driving, task)
  }
}

fn through_each_task(design: Design) -> Map<TaskId, Timings> {
  claim covers_tasks(result, design)

  var table = Map<TaskId, Timings>()
  for id, task in design.tasks {
    table[id] = Timings {
      parked: quickest(design, :parked, task),
      driving: quickest(design, :driving, task),
    }
  }

  table
}

pub fn Survey.new(design: Design) -> Survey {
  claim identical(result.design, design)

  // A design is saved before it's surveyed, so one that hung or broke this would do so on every
  // visit.
  claim terminates
  claim never panics

  Survey {
    design,
    parked: from_each_mode(design, :parked),
    driving: from_each_mode(design, :driving),
    harmless: harmless_ways.from_each_mode(design),
    timings: through_each_task(design),
  }
}

fn Survey.ways(self, from: ModeId, situation: Situation) -> read Ways {
  match situation {
    :parked => @parked[from]
    :driving => @driving[from]
  }
}

// The shortest run of presses that runs a command, or none if no presses can.
pub fn Survey.way_to_command(
  self,
  command: CommandId,
  from: ModeId,
  situation: Situation,
) -> List<Input>? {
  require @design.modes.has(from)
  claim if result is some(way) {
    ends_with(@design, situation, from, way) == command
      and is_allowed(@design, situation, from, way)
  }

  claim every presses: List<Input> {
    if ends_with(@design, situation, from, presses) == command {
      result is some(way) and way.size <= presses.size
    }
  }

  // None that's as short changes the trip less often.
  claim every presses: List<Input> {
    if result is some(way)
        and ends_with(@design, situation, from, presses) == command
        and presses.size == way.size {
      times_changed(@design, situation, from, lead_up(way))
        <= times_changed(@design, situation, from, lead_up(presses))
    }
  }

  // A driver is never given a way to a locked command.
  claim if situation == :driving
      and @design.commands.get(command) is some(found)
      and found.is_locked {
    result is none
  }

  @ways(from, situation).to_commands.get(command)?.presses
}

// The shortest run of presses that opens a mode, or none if no presses can.
pub fn Survey.way_to_mode(self, mode: ModeId, from: ModeId, situation: Situation) -> List<Input>? {
  require @design.modes.has(from)
  claim if result is some(way) {
    ends_in(@design, situation, from, way) == mode and is_allowed(@design, situation, from, way)
  }

  claim every presses: List<Input> {
    if ends_in(@design, situation, from, presses) == mode {
      result is some(way) and way.size <= presses.size
    }
  }

  // None that's as short changes the trip less often.
  claim every presses: List<Input> {
    if result is some(way)
        and ends_in(@design, situation, from, presses) == mode
        and presses.size == way.size {
      times_changed(@design, situation, from, way)
        <= times_changed(@design, situation, from, presses)
    }
  }

  @ways(from, situation).to_modes.get(mode)?.presses
}

// Whether a driver can get back to the map without changing the trip.
pub fn Survey.has_harmless_exit(self, from: ModeId) -> Bool {
  require @design.modes.has(from)
  claim result == can_leave_harmlessly(@design, from)

  @harmless[from].has(the_map)
}

// Whether a driver can run a command in `most` presses or fewer, and leave the trip alone until the
// last.
pub fn Survey.has_harmless_way(self, command: CommandId, from: ModeId, most: Int) -> Bool {
  require @design.modes.has(from)
  claim result == is_harmlessly_within(@design, command, from, most)

  ways = @harmless[from]
  for mode, way in ways {
    invariant every other, known in ways {
      _rest.has(other)
        or known.presses.size >= most
        or every input: Input { @design.runs(other, input, :driving) != command }
    }

    if way.presses.size >= most { continue }
    last =
      Input.all.first_where(input => @design.runs(mode, input, :driving) == command) else continue

    // The claim is about real lists, whose size has a limit, so its proof needs this one built.
    presses = way.presses + [last]
    proof harmless_ways.one_last_press(@design, from, way.presses, last, presses, most)
    return true
  }

  proof harmless_ways.no_harmless_way_is_missed(@design, from, ways, command, most)
  false
}

// The quickest way through a task, or the step that stops it.
pub fn Survey.timing(self, task: TaskId, situation: Situation) -> Timing {
  require @design.tasks.has(task)
  claim is_timing(result, @design, situation, @design.tasks[task])

  match situation {
    :parked => @timings[task].parked
    :driving => @timings[task].driving
  }
}
