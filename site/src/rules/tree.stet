// The modes as a tree, in which each hangs from the mode before it on its shortest way from the
// map.
import ./controls { Input }
import ./design { Design, ModeId, Situation, the_map }
import ./faults { is_openable }
import ./replay { replay }
import ./routes { ends_in, is_allowed }
import ./survey { Survey }

pub data Branch { from: ModeId, input: Input, key to: ModeId, is_locked: Bool }

pub fn branches(survey: Survey, situation: Situation) -> List<Branch> {
  claim every branch in result { is_real(survey.design, situation, branch) }

  // No mode that can be opened is left without a branch.
  claim every mode, _ in survey.design.modes {
    if mode != the_map and is_openable(survey.design, mode) {
      any branch in result { branch.to == mode }
    }
  }

  survey.design.modes.filter_map((mode, _) => branch_to(survey, mode, situation))
}

// Whether any mode hangs more than this many levels below the map.
pub fn is_deeper_than(tree: [Branch], levels: Int) -> Bool {
  var modes: List<ModeId> = [the_map]
  for _ in 0..=levels {
    modes = tree.filter(branch => modes.has(branch.from)).map(branch => branch.to)
    if modes.is_empty() { return false }
  }

  true
}

// The press does open that mode, and the branch has a lock exactly when the press would be refused.
spec fn is_real(design: Design, situation: Situation, branch: Branch) -> Bool {
  design.mode_after(branch.from, branch.input, :parked) == branch.to
    and design.command_on(branch.from, branch.input) is some(command)
    and branch.is_locked == (situation == :driving and command.is_locked)
}

// A mode that opens only when parked keeps its parked branch, so that a trap there still shows.
fn branch_to(survey: Survey, to: ModeId, situation: Situation) -> Branch? {
  claim if result is some(branch) { is_real(survey.design, situation, branch) }
  claim if to != the_map and is_openable(survey.design, to) { result?.to == to }

  way = try (survey.way_to_mode(to, the_map, situation)
    else survey.way_to_mode(to, the_map, :parked))
  input = try way.last()
  proof a_drivers_way_works_parked(survey.design, way[..way.size - 1])
  from = replay(survey.design, :parked, the_map, way[..way.size - 1]).last()?.mode else the_map
  Branch { from, input, to, is_locked: survey.design.runs(from, input, situation) is none }
}

proof fn a_drivers_way_works_parked(design: Design, way: [Input]) {
  claim if is_allowed(design, :driving, the_map, way) {
    ends_in(design, :parked, the_map, way) == ends_in(design, :driving, the_map, way)
  }

  if way.size > 0 { a_drivers_way_works_parked(design, way[..way.size - 1]) }
}
