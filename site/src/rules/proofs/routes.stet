part of routes

spec fn leads_to(
  design: Design,
  situation: Situation,
  from: ModeId,
  way: [Input],
  mode: ModeId,
) -> Bool {
  ends_in(design, situation, from, way) == mode and is_allowed(design, situation, from, way)
}

spec fn leads_to_run(
  design: Design,
  situation: Situation,
  from: ModeId,
  way: [Input],
  command: CommandId,
) -> Bool {
  ends_with(design, situation, from, way) == command and is_allowed(design, situation, from, way)
}

spec fn is_within<K: Key>(ways: Map<K, List<Input>>, goal: K, count: Int) -> Bool {
  ways.get(goal) is some(way) and way.size <= count
}

// The mode is `count` presses away, and each mode that it leads to has a way of at most one more.
spec fn is_settled(
  design: Design,
  situation: Situation,
  ways: Map<ModeId, List<Input>>,
  mode: ModeId,
  count: Int,
) -> Bool {
  every input: Input {
    is_within(ways, design.mode_after(mode, input, situation), count + 1)
  }
}

// The mode is `count` presses away, and what this input runs there has a way of at most one more.
spec fn is_counted(
  design: Design,
  situation: Situation,
  ways: Map<CommandId, List<Input>>,
  mode: ModeId,
  input: Input,
  count: Int,
) -> Bool {
  if design.runs(mode, input, situation) is some(command) {
    is_within(ways, command, count + 1)
  } else {
    true
  }
}

proof fn one_more_press(
  design: Design,
  situation: Situation,
  from: ModeId,
  way: [Input],
  input: Input,
) {
  spec mode = ends_in(design, situation, from, way)
  claim ends_in(design, situation, from, way + [input]) == design.mode_after(mode, input, situation)
  claim ends_with(design, situation, from, way + [input]) == design.runs(mode, input, situation)
  claim if is_allowed(design, situation, from, way)
      and design.runs(mode, input, situation) is not none {
    is_allowed(design, situation, from, way + [input])
  }
}

// Once every mode is settled, no run of presses can get ahead of the ways that are known.
proof fn settled_ways_are_shortest(
  design: Design,
  situation: Situation,
  from: ModeId,
  ways: Map<ModeId, List<Input>>,
  presses: [Input],
) {
  require is_within(ways, from, 0)
  require every mode, way in ways { is_settled(design, situation, ways, mode, way.size) }
  claim is_within(ways, ends_in(design, situation, from, presses), presses.size)

  if presses.size > 0 {
    settled_ways_are_shortest(design, situation, from, ways, presses[..presses.size - 1])
  }
}

spec fn modes_left(design: Design, ways: Map<ModeId, List<Input>>) -> Int {
  design.modes.keys().count(mode => not ways.has(mode))
}

spec fn total_presses(ways: Map<ModeId, List<Input>>) -> Int { ways.values().sum(way => way.size) }

// A mode has been found, or a way has got shorter. That can't go on forever, so the search ends.
spec fn is_better(
  design: Design,
  ways: Map<ModeId, List<Input>>,
  before: Map<ModeId, List<Input>>,
) -> Bool {
  modes_left(design, ways) < modes_left(design, before)
    or (modes_left(design, ways) == modes_left(design, before)
      and total_presses(ways) < total_presses(before))
}

proof fn a_new_mode_leaves_fewer(
  modes: [ModeId],
  before: Map<ModeId, List<Input>>,
  ways: Map<ModeId, List<Input>>,
  found: ModeId,
) {
  require every mode: ModeId { ways.has(mode) == (before.has(mode) or mode == found) }

  spec (left, left_before) =
    (modes.count(mode => not ways.has(mode)), modes.count(mode => not before.has(mode)))
  claim if modes.has(found) and not before.has(found) {
    left < left_before
  } else {
    left == left_before
  }

  if modes.size > 0 {
    a_new_mode_leaves_fewer(modes[..modes.size - 1], before, ways, found)
  }
}
