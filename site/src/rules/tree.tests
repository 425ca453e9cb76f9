import ./model { fewest, tangled_design }

fn depth(tree: [Branch], mode: ModeId) -> Int {
  branch = tree.first_where(it => it.to == mode) else return 0
  depth(tree, branch.from) + 1
}

test "the tree has each mode that can be opened once, and a driver's at its true depth" (
  seed: u32,
) {
  design = tangled_design(seed)
  for situation in Situation.all {
    tree = branches(Survey(design), situation)
    for levels in 0..design.modes.size {
      expect is_deeper_than(tree, levels) == tree.any(it => depth(tree, it.to) > levels)
    }

    for mode, _ in design.modes {
      parked = fewest(design, :parked, the_map, :mode(mode))
      expect tree.count(it => it.to == mode) == Int(mode != the_map and parked is not none)
      if fewest(design, situation, the_map, :mode(mode)) is some(presses) {
        expect depth(tree, mode) == presses
      } else if tree.first_where(it => it.to == mode) is some(branch) {
        // It hangs from the mode before it on its parked way, which may itself be drawn deeper.
        expect fewest(design, :parked, the_map, :mode(branch.from)).map(it => it + 1) == parked
      }
    }
  }
}

fn along_branches(tree: [Branch], mode: ModeId) -> List<Input> {
  branch = tree.first_where(it => it.to == mode) else return []
  along_branches(tree, branch.from) + [branch.input]
}

test "the branches to a mode are the way that the plain model chooses" (seed: u32) {
  design = model.crowded_design(seed)
  for situation in Situation.all {
    tree = branches(Survey(design), situation)
    for mode, _ in design.modes {
      way = model.chosen_way(design, situation, the_map, :mode(mode)) else continue
      expect along_branches(tree, mode) == way
    }
  }
}
