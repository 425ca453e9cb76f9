import ./model { chosen_way }
import ./small { Filling, few_inputs, filled_with }

// Tries every run of up to `most` presses, and reads the slots for itself.
fn fewest_presses(
  design: Design,
  goal: CommandId,
  from: ModeId,
  is_driving: Bool,
  most: Int,
) -> Int? {
  if most == 0 { return none }
  var counts = List<Int>()
  for input in few_inputs {
    slot = design.modes[from].slots.get(input) else continue
    command = design.commands[slot.command]
    if is_driving and command.is_locked { continue }
    if slot.command == goal { return 1 }
    next = match command.effect {
      :stays => from
      :goes_back => design.modes[from].parent
      :opens(target) => target
    }

    if fewest_presses(design, goal, next, is_driving, most - 1) is some(rest) {
      counts.push(rest + 1)
    }
  }

  counts.min()
}

test "every count is the fewest that trying all the presses finds" (fillings: List<Filling>) {
  design = filled_with(fillings)
  survey = Survey(design)
  for situation in Situation.all {
    for from, _ in design.modes {
      for command, _ in design.commands {
        expected = fewest_presses(design, command, from, situation == :driving, design.modes.size)
        expect survey.way_to_command(command, from, situation)?.size == expected
      }
    }
  }
}

test "every way is the one that the plain model chooses" (seed: u32) {
  for design in [model.tangled_design(seed), model.crowded_design(seed)] {
    survey = Survey(design)
    for situation in Situation.all {
      for from, _ in design.modes {
        for mode, _ in design.modes {
          expect survey.way_to_mode(mode, from, situation)
            == chosen_way(design, situation, from, :mode(mode))
        }

        for command, _ in design.commands {
          expect survey.way_to_command(command, from, situation)
            == chosen_way(design, situation, from, :command(command))
        }
      }
    }
  }
}
