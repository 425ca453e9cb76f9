// The modes as a tree, in which each hangs from the mode before it on its shortest way from the
// map.
import ./controls { Input }
import ./design { ModeId, Situation, the_map }
import ./replay { replay }
import ./survey { Survey }

pub data Branch { from: ModeId, input: Input, key to: ModeId, is_locked: Bool }

pub fn branches(survey: Survey, situation: Situation) -> List<Branch> {
  survey.design.modes.filter_map((mode, _) => branch_to(survey, mode, situation))
}

// A mode that opens only when parked keeps its parked branch, so that a trap there still shows.
fn branch_to(survey: Survey, to: ModeId, situation: Situation) -> Branch? {
  way = try (survey.way_to_mode(to, the_map, situation)
    else survey.way_to_mode(to, the_map, :parked))
  input = try way.last()
  from = replay(survey.design, :parked, the_map, way[..way.size - 1]).last()?.mode else the_map
  Branch { from, input, to, is_locked: survey.design.runs(from, input, situation) is none }
}
