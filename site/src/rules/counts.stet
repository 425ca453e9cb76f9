// The press counts as the table and the printed sheet give them.
import ./design { CommandId, ModeId, Situation }
import ./review { driver_modes }
import ./routes { ends_with, is_allowed }
import ./survey { Survey }
import ./controls { Input }

pub type Count = presses(Size) | locked | no_way

pub fn count(survey: Survey, command: CommandId, from: ModeId, situation: Situation) -> Count {
  require survey.design.modes.has(from) and survey.design.commands.has(command)

  // That many allowed presses do run the command, and no fewer presses can.
  claim if result is :presses(fewest) {
    any way: List<Input> {
      way.size == fewest
        and ends_with(survey.design, situation, from, way) == command
        and is_allowed(survey.design, situation, from, way)
    }
  }

  claim every way: List<Input> {
    if ends_with(survey.design, situation, from, way) == command {
      result is :presses(fewest) and fewest <= way.size
    }
  }

  claim (result == :locked) == (situation == :driving and survey.design.commands[command].is_locked)

  match survey.way_to_command(command, from, situation) {
    some(way) => :presses(way.size)
    none if situation == :driving and survey.design.commands[command].is_locked => :locked
    none => :no_way
  }
}

// Puts counts in order, from the nearest to those that can't be reached.
pub fn Count.rank(self) -> Int {
  match self {
    :presses(presses) => presses
    :locked => Int.max_value() - 1
    :no_way => Int.max_value()
  }
}

// The count while driving, from whichever of the driver's modes is farthest.
pub fn worst_count(survey: Survey, command: CommandId) -> Count {
  counts = driver_modes(survey).map(mode => count(survey, command, mode, :driving))
  counts.max_by(each => each.rank()) else panic("the map is always one of the driver's modes")
}

// How many commands have each count, with the nearest first.
pub fn spread(survey: Survey, from: ModeId, situation: Situation) -> Map<Count, Int> {
  counts = survey.design.commands.map((id, _) => count(survey, id, from, situation))
  var tally = Map<Count, Int>()
  for found in counts.sorted_by(each => each.rank()) { tally.increment(found) }
  tally
}
