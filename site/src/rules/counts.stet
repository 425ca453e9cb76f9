// The press counts as the table and the printed sheet give them.
import ./design { CommandId, ModeId, Situation }
import ./faults { can_run }
import ./review { driver_modes }
import ./routes { ends_with, is_allowed }
import ./survey { Survey }
import ./controls { Input }

pub type Count = presses(Size) | locked | no_way

pub fn count(survey: Survey, command: CommandId, from: ModeId, situation: Situation) -> Count {
  require survey.design.modes.has(from) and survey.design.commands.has(command)

  // That many allowed presses do run the command, and no fewer presses can.
  claim if result is :presses(fewest) {
    any way: List<Input> {
      way.size == fewest
        and ends_with(survey.design, situation, from, way) == command
        and is_allowed(survey.design, situation, from, way)
    }
  }

  claim every way: List<Input> {
    if ends_with(survey.design, situation, from, way) == command {
      result is :presses(fewest) and fewest <= way.size
    }
  }

  claim (result == :locked) == (situation == :driving and survey.design.commands[command].is_locked)

  match survey.way_to_command(command, from, situation) {
    some(way) => :presses(way.size)
    none if situation == :driving and survey.design.commands[command].is_locked => :locked
    none => :no_way
  }
}

// The way that's shown beside a command's counts, and when it can be taken.
pub data Directions { presses: List<Input>, situation: Situation }

pub fn directions(survey: Survey, command: CommandId, from: ModeId) -> Directions? {
  require survey.design.modes.has(from)

  // They run the command, and have no locked step unless they're marked as for a parked car.
  claim if result is some(way) {
    ends_with(survey.design, way.situation, from, way.presses) == command
      and is_allowed(survey.design, way.situation, from, way.presses)
  }

  // They're for a driver whenever a driver has a way, even if a parked one is shorter.
  claim (result is some(way) and way.situation == :driving)
    == can_run(survey.design, :driving, from, command)
  claim if can_run(survey.design, :parked, from, command) { result is not none }

  claim every presses: List<Input> {
    if result is some(way) and ends_with(survey.design, way.situation, from, presses) == command {
      way.presses.size <= presses.size
    }
  }

  if survey.way_to_command(command, from, :driving) is some(presses) {
    return Directions { presses, situation: :driving }
  }

  Directions { presses: try survey.way_to_command(command, from, :parked), situation: :parked }
}

// Puts counts in order, from the nearest to those that can't be reached.
pub fn Count.rank(self) -> Int {
  match self {
    :presses(presses) => presses
    :locked => Int.max_value() - 1
    :no_way => Int.max_value()
  }
}

// The count while driving, from whichever of the driver's modes is farthest.
pub fn worst_count(survey: Survey, command: CommandId) -> Count {
  counts = driver_modes(survey).map(mode => count(survey, command, mode, :driving))
  counts.max_by(each => each.rank()) else panic("the map is always one of the driver's modes")
}

// How many commands have each count, with the nearest first.
pub fn spread(survey: Survey, from: ModeId, situation: Situation) -> Map<Count, Int> {
  counts = survey.design.commands.map((id, _) => count(survey, id, from, situation))
  var tally = Map<Count, Int>()
  for found in counts.sorted_by(each => each.rank()) { tally.increment(found) }
  tally
}
