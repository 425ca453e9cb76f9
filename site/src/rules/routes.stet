// The shortest ways from one mode to every mode and every command.
import ./controls { Input }
import ./design { CommandId, Design, ModeId, Situation }

part proofs/routes

// The mode that's showing after any run of presses, even ones that do nothing.
pub spec fn ends_in(
  design: Design,
  situation: Situation,
  from: ModeId,
  presses: [Input],
) -> ModeId {
  last = presses.last() else return from
  design.mode_after(ends_in(design, situation, from, presses[..presses.size - 1]), last, situation)
}

// The command that the last of the presses runs.
pub spec fn ends_with(
  design: Design,
  situation: Situation,
  from: ModeId,
  presses: [Input],
) -> CommandId? {
  last = try presses.last()
  design.runs(ends_in(design, situation, from, presses[..presses.size - 1]), last, situation)
}

// Every press lands on a filled slot, and while driving, on one whose command isn't locked.
pub spec fn is_allowed(
  design: Design,
  situation: Situation,
  from: ModeId,
  presses: [Input],
) -> Bool {
  last = presses.last() else return true
  earlier = presses[..presses.size - 1]
  id = design.assigned(ends_in(design, situation, from, earlier), last) else return false
  command = design.commands.get(id) else return false
  is_allowed(design, situation, from, earlier) and not (situation == :driving and command.is_locked)
}

// Each way is allowed and opens its mode. Wherever any presses lead, there's a way that's no
// longer.
pub spec fn has_shortest_to_modes(
  ways: Map<ModeId, List<Input>>,
  design: Design,
  situation: Situation,
  from: ModeId,
) -> Bool {
  are_real = every mode, way in ways {
    ends_in(design, situation, from, way) == mode and is_allowed(design, situation, from, way)
  }

  are_real and every presses: List<Input> {
    ways.get(ends_in(design, situation, from, presses)) is some(way) and way.size <= presses.size
  }
}

// Each way is allowed and runs its command. Whatever any presses run, there's a way that's no
// longer.
pub spec fn has_shortest_to_commands(
  ways: Map<CommandId, List<Input>>,
  design: Design,
  situation: Situation,
  from: ModeId,
) -> Bool {
  are_real = every command, way in ways {
    ends_with(design, situation, from, way) == command and is_allowed(design, situation, from, way)
  }

  are_real and every presses: List<Input> {
    if ends_with(design, situation, from, presses) is some(command) {
      ways.get(command) is some(way) and way.size <= presses.size
    }
  }
}

// Records a way unless one as short is known already, and returns whether it did.
fn keep_shorter<K: Key + Copy + Owned>(
  edit ways: Map<K, List<Input>>,
  goal: K,
  take way: List<Input>,
) -> Bool {
  if ways.get(goal) is some(known) and known.size <= way.size { return false }
  ways[goal] = way
  true
}

// This is a breadth-first search, so the nearest modes come first in its result.
pub fn ways_to_modes(
  design: Design,
  situation: Situation,
  from: ModeId,
) -> Map<ModeId, List<Input>> {
  claim has_shortest_to_modes(result, design, situation, from)
  claim terminates
  claim never panics

  var ways = Map<ModeId, List<Input>>(), waiting: List<ModeId> = [from]
  ways[from] = []
  while not waiting.is_empty() {
    decreases (modes_left(design, ways), total_presses(ways), waiting.size)
    invariant every other in waiting { ways.has(other) }
    invariant ways.get(from) is some(first) and first.is_empty()
    invariant every other, known in ways { leads_to(design, situation, from, known, other) }
    invariant every other, known in ways {
      waiting.has(other) or is_settled(design, situation, ways, other, known.size)
    }

    mode = waiting.remove(0)
    way = copy ways[mode]
    spec (ways_before, waiting_before) = (ways, waiting.size)
    for at, input in Input.all {
      invariant every other in waiting { ways.has(other) }
      invariant is_better(design, ways, ways_before)
        or (identical(ways, ways_before) and waiting.size == waiting_before)
      invariant ways.get(from) is some(first) and first.is_empty()
      invariant ways.get(mode) == way
      invariant every other, known in ways { leads_to(design, situation, from, known, other) }
      invariant every other, known in ways {
        other == mode
          or waiting.has(other)
          or is_settled(design, situation, ways, other, known.size)
      }

      invariant every tried: Input {
        Int(tried) >= at or is_within(ways, design.mode_after(mode, tried, situation), way.size + 1)
      }

      proof one_more_press(design, situation, from, way, input)
      next = design.mode_after(mode, input, situation)
      spec before = ways
      if keep_shorter(edit ways, next, way + [input]) {
        proof a_new_mode_leaves_fewer(design.modes.keys(), before, ways, next)
        prove is_better(design, ways, before)
        waiting.push(next)
      }
    }
  }

  prove every presses: List<Input> {
    is_within(ways, ends_in(design, situation, from, presses), presses.size)
  } by {
    settled_ways_are_shortest(design, situation, from, ways, presses)
  }

  ways
}

// A command's way is the way to the nearest mode that offers it, and then one more press.
pub fn ways_to_commands(
  design: Design,
  situation: Situation,
  from: ModeId,
) -> Map<CommandId, List<Input>> {
  claim has_shortest_to_commands(result, design, situation, from)

  var ways = Map<CommandId, List<Input>>()
  to_modes = ways_to_modes(design, situation, from)
  for mode, way in to_modes {
    invariant every command, known in ways { leads_to_run(design, situation, from, known, command) }
    invariant every other, known in to_modes {
      _rest.has(other) or every tried: Input {
        is_counted(design, situation, ways, other, tried, known.size)
      }
    }

    spec before = ways
    for at, input in Input.all {
      invariant every command, known in ways {
        leads_to_run(design, situation, from, known, command)
      }

      invariant every command, known in before { is_within(ways, command, known.size) }
      invariant every tried: Input {
        Int(tried) >= at or is_counted(design, situation, ways, mode, tried, way.size)
      }

      proof one_more_press(design, situation, from, way, input)
      command = design.runs(mode, input, situation) else continue
      _ = keep_shorter(edit ways, command, way + [input])
    }
  }

  ways
}
