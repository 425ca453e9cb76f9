// The press counts and the ways, as the table, the printed sheet and Assign give them.
import ./design { CommandId, Design, ModeId, Situation, the_map }
import ./faults { can_run, changes_trip, is_buried, is_driver_mode, is_within }
import ./reach { driver_modes }
import ./routes { ends_in, ends_with, is_allowed, lead_up, times_changed }
import ./survey { Survey }
import ./warnings { marked_commands, warning_for }
import ./controls { Input }

part proofs/counts

pub type Count = presses(Size) | locked | no_way

// `found` is the true count, which the worst case and the bars are measured against.
spec fn is_count(
  design: Design,
  command: CommandId,
  from: ModeId,
  situation: Situation,
  found: Count,
) -> Bool {
  opaque
  is_locked = situation == :driving and design.commands.get(command)?.is_locked == true
  match found {
    :presses(fewest) => not is_locked
      and (any way: List<Input> {
        way.size == fewest and ends_with(design, situation, from, way) == command
      })
      and every way: List<Input> {
        if ends_with(design, situation, from, way) == command { fewest <= way.size }
      }
    :locked => is_locked and not can_run(design, situation, from, command)
    :no_way => not is_locked and not can_run(design, situation, from, command)
  }
}

pub fn count(survey: Survey, command: CommandId, from: ModeId, situation: Situation) -> Count {
  require survey.design.modes.has(from) and survey.design.commands.has(command)

  // That many allowed presses do run the command, and no fewer presses can.
  claim if result is :presses(fewest) {
    any way: List<Input> {
      way.size == fewest
        and ends_with(survey.design, situation, from, way) == command
        and is_allowed(survey.design, situation, from, way)
    }
  }

  claim every way: List<Input> {
    if ends_with(survey.design, situation, from, way) == command {
      result is :presses(fewest) and fewest <= way.size
    }
  }

  claim (result == :locked) == (situation == :driving and survey.design.commands[command].is_locked)
  claim is_count(survey.design, command, from, situation, result)

  match survey.way_to_command(command, from, situation) {
    some(way) => :presses(way.size)
    none if situation == :driving and survey.design.commands[command].is_locked => :locked
    none => :no_way
  }
}

// A way, when it can be taken, and the commands by which it changes the trip.
pub data Directions { presses: List<Input>, situation: Situation, warning: List<CommandId> }

// The way that's shown beside a command's counts.
pub fn directions(survey: Survey, command: CommandId, from: ModeId) -> Directions? {
  require survey.design.modes.has(from)

  // They run the command, and have no locked step unless they're given for a parked car.
  claim if result is some(way) {
    ends_with(survey.design, way.situation, from, way.presses) == command
      and is_allowed(survey.design, way.situation, from, way.presses)
  }

  // They're for a driver whenever a driver has a way, even if a parked one is shorter.
  claim (result is some(way) and way.situation == :driving)
    == can_run(survey.design, :driving, from, command)
  claim if can_run(survey.design, :parked, from, command) { result is not none }

  claim every presses: List<Input> {
    if result is some(way) and ends_with(survey.design, way.situation, from, presses) == command {
      way.presses.size <= presses.size
    }
  }

  // No way that's as short changes the trip less often.
  claim every presses: List<Input> {
    if result is some(way)
        and ends_with(survey.design, way.situation, from, presses) == command
        and presses.size == way.presses.size {
      times_changed(survey.design, way.situation, from, lead_up(way.presses))
        <= times_changed(survey.design, way.situation, from, lead_up(presses))
    }
  }

  claim if result is some(way) { warns_of(survey.design, from, way, lead_up(way.presses)) }

  // Someone who follows the way never changes the trip unawares before its last press.
  claim if result is some(way) {
    every made in 1..way.presses.size {
      if ends_with(survey.design, way.situation, from, way.presses[..made]) is some(id)
          and survey.design.commands[id].changes_trip {
        way.warning.has(id)
      }
    }
  } by {
    if result is some(way) {
      warnings.names_what_is_run(survey.design, way.situation, from, lead_up(way.presses))
    }
  }

  situation: Situation = if survey.way_to_command(command, from, :driving) is none {
    :parked
  } else {
    :driving
  }

  presses = try survey.way_to_command(command, from, situation)
  warning = warning_for(survey.design, situation, from, presses[..presses.size - 1])
  Directions { presses, situation, warning }
}

pub fn directions_to_mode(
  survey: Survey,
  mode: ModeId,
  from: ModeId,
  situation: Situation,
) -> Directions? {
  require survey.design.modes.has(from)
  claim if result is some(way) {
    way.situation == situation
      and ends_in(survey.design, situation, from, way.presses) == mode
      and is_allowed(survey.design, situation, from, way.presses)
  }

  // Any other way is longer, or changes the trip at least as often.
  claim every presses: List<Input> {
    if ends_in(survey.design, situation, from, presses) == mode {
      result is some(way)
        and (way.presses.size, times_changed(survey.design, situation, from, way.presses))
          <= (presses.size, times_changed(survey.design, situation, from, presses))
    }
  }

  claim if result is some(way) { warns_of(survey.design, from, way, way.presses) }

  presses = try survey.way_to_mode(mode, from, situation)
  warning = warning_for(survey.design, situation, from, presses)
  Directions { presses, situation, warning }
}

// The way has a warning exactly when the presses that count change the trip, and it names their
// marked commands.
spec fn warns_of(design: Design, from: ModeId, way: Directions, counted: [Input]) -> Bool {
  way.warning.is_empty() == not changes_trip(design, way.situation, from, counted)
    and way.warning == marked_commands(design, way.situation, from, counted)
}

// Puts counts in order, from the nearest to those that can't be reached.
pub fn Count.rank(self) -> Int {
  match self {
    :presses(presses) => presses
    :locked => Int.max_value() - 1
    :no_way => Int.max_value()
  }
}

// The count while driving, from whichever of the driver's modes is farthest.
pub fn worst_count(survey: Survey, command: CommandId) -> Count {
  require survey.design.commands.has(command)
  claim terminates
  claim never panics

  // That many presses are enough from each of those modes, and from one of them no fewer will do.
  claim match result {
    :presses(most) => is_farthest(survey.design, command, most)
    :locked => survey.design.commands[command].is_locked
    :no_way => not survey.design.commands[command].is_locked and any mode: ModeId {
      is_driver_mode(survey.design, mode) and not can_run(survey.design, :driving, mode, command)
    }
  }

  // An urgent command's figure never disagrees with the "Buried" badge beside it.
  claim if survey.design.commands[command].is_urgent {
    is_buried(survey.design, command)
      == not (result is :presses(most) and most <= survey.design.urgent_limit)
  }

  var worst = count(survey, command, the_map, :driving)
  spec var farthest = the_map
  modes = driver_modes(survey)
  for at, mode in modes {
    invariant is_driver_mode(survey.design, farthest)
      and is_count(survey.design, command, farthest, :driving, worst)
    invariant if worst is :presses(most) {
      every done in modes[..at] { is_within(survey.design, command, done, most) }
    }

    found = count(survey, command, mode, :driving)
    if found.rank() > worst.rank() {
      worst = found
      spec farthest = mode
    }
  }

  prove every mode: ModeId {
    if worst is :presses(most) and most <= survey.design.urgent_limit {
      not faults.is_too_far(survey.design, command, mode)
    }
  }

  worst
}

spec fn is_farthest(design: Design, command: CommandId, most: Int) -> Bool {
  is_enough = every mode: ModeId {
    if is_driver_mode(design, mode) { is_within(design, command, mode, most) }
  }

  is_enough and any mode: ModeId {
    is_driver_mode(design, mode) and not is_within(design, command, mode, most - 1)
  }
}

// How many commands have each count, with the nearest first.
pub fn spread(survey: Survey, from: ModeId, situation: Situation) -> Map<Count, Int> {
  require survey.design.modes.has(from)
  claim terminates
  claim never panics
  claim every each: Count {
    (result.get(each) else 0) == survey.design.commands.keys()
      .count(id => is_count(survey.design, id, from, situation, each))
  }

  // No command is left out of a bar, or counted twice.
  claim result.values().sum() == survey.design.commands.size

  counts = survey.design.commands.map((id, _) => count(survey, id, from, situation))
  spec ids = survey.design.commands.keys()
  prove every each: Count {
    counts.count(other => other == each)
      == ids.count(id => is_count(survey.design, id, from, situation, each))
  } by {
    true_counts_tally(survey.design, from, situation, ids, counts, each)
  }

  var tally = Map<Count, Int>()
  sorted = counts.sorted_by(each => each.rank())
  for at, found in sorted {
    invariant every each: Count {
      (tally.get(each) else 0) == sorted[..at].count(other => other == each)
    }

    tally.increment(found)
  }

  tally
}
