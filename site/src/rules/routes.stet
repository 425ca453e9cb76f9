// The shortest ways from one mode to every mode and every command. Of equally short ones, each is
// the first, in the inputs' order, that changes the trip the fewest times.
import ./controls { Input }
import ./design { CommandId, Design, ModeId, Situation }

part proofs/routes

// The mode that's showing after any run of presses, even ones that do nothing.
pub spec fn ends_in(
  design: Design,
  situation: Situation,
  from: ModeId,
  presses: [Input],
) -> ModeId {
  last = presses.last() else return from
  design.mode_after(ends_in(design, situation, from, presses[..presses.size - 1]), last, situation)
}

// The command that the last of the presses runs.
pub spec fn ends_with(
  design: Design,
  situation: Situation,
  from: ModeId,
  presses: [Input],
) -> CommandId? {
  last = try presses.last()
  design.runs(ends_in(design, situation, from, presses[..presses.size - 1]), last, situation)
}

// Every press lands on a filled slot, and while driving, on one whose command isn't locked.
pub spec fn is_allowed(
  design: Design,
  situation: Situation,
  from: ModeId,
  presses: [Input],
) -> Bool {
  last = presses.last() else return true
  earlier = presses[..presses.size - 1]
  id = design.assigned(ends_in(design, situation, from, earlier), last) else return false
  command = design.commands.get(id) else return false
  is_allowed(design, situation, from, earlier) and not (situation == :driving and command.is_locked)
}

// How many of the presses run a command that changes the trip.
pub spec fn times_changed(
  design: Design,
  situation: Situation,
  from: ModeId,
  presses: [Input],
) -> Int {
  claim 0 <= result <= presses.size

  if presses.is_empty() { return 0 }
  earlier = times_changed(design, situation, from, presses[..presses.size - 1])
  id = ends_with(design, situation, from, presses) else return earlier
  if design.commands.get(id)?.changes_trip == true { earlier + 1 } else { earlier }
}

// The presses of a way to a command that count as changing the trip. The last is what was asked
// for.
pub spec fn lead_up(presses: [Input]) -> [Input] {
  if presses.is_empty() { presses } else { presses[..presses.size - 1] }
}

// `changes` is how many times the way changes the trip.
pub data CountedWay { presses: List<Input>, changes: Size }

fn CountedWay.is_as_good_as(self, presses: Int, changes: Int) -> Bool {
  @presses.size < presses or (@presses.size == presses and @changes <= changes)
}

// Each way is allowed and opens its mode. Wherever any presses lead, there's a way that's shorter,
// or is as short and changes the trip no more often.
pub spec fn has_shortest_to_modes(
  ways: Map<ModeId, CountedWay>,
  design: Design,
  situation: Situation,
  from: ModeId,
) -> Bool {
  are_real = every mode, way in ways { leads_to(design, situation, from, way, mode) }
  are_real and every presses: List<Input> {
    changes = times_changed(design, situation, from, presses)
    has_way_as_short(ways, ends_in(design, situation, from, presses), presses.size, changes)
  }
}

// Each way is allowed and runs its command. Whatever any presses run, there's a way that's shorter,
// or is as short and changes the trip no more often.
pub spec fn has_shortest_to_commands(
  ways: Map<CommandId, CountedWay>,
  design: Design,
  situation: Situation,
  from: ModeId,
) -> Bool {
  are_real = every command, way in ways { leads_to_run(design, situation, from, way, command) }
  are_real and every presses: List<Input> {
    if ends_with(design, situation, from, presses) is some(command) {
      changes = times_changed(design, situation, from, lead_up(presses))
      has_way_as_short(ways, command, presses.size, changes)
    }
  }
}

// Ties go to the way that's tried first, so a better way mustn't take the old one's place in line.
fn put_last(
  edit ways: Map<ModeId, CountedWay>,
  edit waiting: List<ModeId>,
  mode: ModeId,
  take way: CountedWay,
) {
  claim every other: ModeId {
    ways.get(other) == if other == mode { some(way) } else { (old ways).get(other) }
  }

  claim every other: ModeId {
    waiting.has(other) == (other == mode or (old waiting).has(other))
  }

  claim if (old ways).get(mode) is some(known) {
    total_presses(ways) == total_presses(old ways) - known.presses.size + way.presses.size
      and total_changes(ways) == total_changes(old ways) - known.changes + way.changes
  }

  if ways.has(mode) {
    ways.retain((other, _) => other != mode)
    waiting.retain(other => other != mode)
  }

  ways[mode] = way
  waiting.push(mode)
}

// This is a breadth-first search, so the nearest modes come first in its result.
pub fn ways_to_modes(
  design: Design,
  situation: Situation,
  from: ModeId,
) -> Map<ModeId, CountedWay> {
  claim has_shortest_to_modes(result, design, situation, from)
  claim terminates
  claim never panics

  var ways = Map<ModeId, CountedWay>(), waiting: List<ModeId> = [from]
  ways[from] = CountedWay { presses: [], changes: 0 }
  while not waiting.is_empty() {
    decreases (modes_left(design, ways), total_presses(ways), total_changes(ways), waiting.size)
    invariant every other in waiting { ways.has(other) }
    invariant has_way_as_short(ways, from, 0, 0)
    invariant every other, known in ways { leads_to(design, situation, from, known, other) }
    invariant every other, known in ways {
      waiting.has(other) or is_settled(design, situation, ways, other, known)
    }

    mode = waiting.remove(0)
    way = copy ways[mode]
    spec (ways_before, waiting_before) = (ways, waiting.size)
    for at, input in Input.all {
      invariant every other in waiting { ways.has(other) }
      invariant is_better(design, ways, ways_before)
        or (identical(ways, ways_before) and waiting.size == waiting_before)
      invariant has_way_as_short(ways, from, 0, 0)
      invariant ways.get(mode) == way
      invariant every other, known in ways { leads_to(design, situation, from, known, other) }
      invariant every other, known in ways {
        other == mode or waiting.has(other) or is_settled(design, situation, ways, other, known)
      }

      invariant every tried: Input {
        Int(tried) >= at or is_tried(design, situation, ways, mode, way, tried)
      }

      proof one_more_press(design, situation, from, way.presses, input)
      command = design.runs(mode, input, situation) else continue
      next = design.mode_after(mode, input, situation)
      changes = way.changes + Int(design.commands[command].changes_trip)
      if ways.get(next) is some(known) and known.is_as_good_as(way.presses.size + 1, changes) {
        continue
      }

      spec before = ways
      put_last(edit ways, edit waiting, next, CountedWay {
        presses: way.presses + [input],
        changes,
      })

      proof a_new_mode_leaves_fewer(design.modes.keys(), before, ways, next)
      prove is_better(design, ways, before)
    }
  }

  prove every presses: List<Input> {
    changes = times_changed(design, situation, from, presses)
    has_way_as_short(ways, ends_in(design, situation, from, presses), presses.size, changes)
  } by {
    settled_ways_are_shortest(design, situation, from, ways, presses)
  }

  ways
}

// A command's way is the best way to a mode that offers it, and then one more press.
pub fn ways_to_commands(
  design: Design,
  situation: Situation,
  from: ModeId,
  to_modes: Map<ModeId, CountedWay>,
) -> Map<CommandId, CountedWay> {
  proved require has_shortest_to_modes(to_modes, design, situation, from)
  claim has_shortest_to_commands(result, design, situation, from)

  var ways = Map<CommandId, CountedWay>()
  for mode, way in to_modes {
    invariant every command, known in ways { leads_to_run(design, situation, from, known, command) }
    invariant every other, known in to_modes {
      _rest.has(other)
        or every tried: Input { is_counted(design, situation, ways, other, tried, known) }
    }

    spec before = ways
    for at, input in Input.all {
      invariant every command, known in ways {
        leads_to_run(design, situation, from, known, command)
      }

      invariant every command, known in before {
        has_way_as_short(ways, command, known.presses.size, known.changes)
      }

      invariant every tried: Input {
        Int(tried) >= at or is_counted(design, situation, ways, mode, tried, way)
      }

      proof one_more_press(design, situation, from, way.presses, input)
      command = design.runs(mode, input, situation) else continue
      if ways.get(command) is some(known)
          and known.is_as_good_as(way.presses.size + 1, way.changes) {
        continue
      }

      ways[command] = CountedWay { presses: way.presses + [input], changes: way.changes }
    }
  }

  ways
}
