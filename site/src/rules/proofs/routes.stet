part of routes

spec fn leads_to(
  design: Design,
  situation: Situation,
  from: ModeId,
  way: CountedWay,
  mode: ModeId,
) -> Bool {
  ends_in(design, situation, from, way.presses) == mode
    and is_allowed(design, situation, from, way.presses)
    and way.changes == times_changed(design, situation, from, way.presses)
}

spec fn leads_to_run(
  design: Design,
  situation: Situation,
  from: ModeId,
  way: CountedWay,
  command: CommandId,
) -> Bool {
  ends_with(design, situation, from, way.presses) == command
    and is_allowed(design, situation, from, way.presses)
    and way.changes == times_changed(design, situation, from, lead_up(way.presses))
}

// The goal has a way that's shorter than this, or as short with no more changes to the trip.
spec fn has_way_as_short<K: Key>(
  ways: Map<K, CountedWay>,
  goal: K,
  count: Int,
  changes: Int,
) -> Bool {
  ways.get(goal) is some(way)
    and (way.presses.size < count or (way.presses.size == count and way.changes <= changes))
}

spec fn changes_at(design: Design, situation: Situation, mode: ModeId, input: Input) -> Int {
  if design.runs(mode, input, situation) is some(id) and design.commands[id].changes_trip {
    1
  } else {
    0
  }
}

// One more press after this way to the mode would be no improvement.
spec fn is_tried(
  design: Design,
  situation: Situation,
  ways: Map<ModeId, CountedWay>,
  mode: ModeId,
  way: CountedWay,
  input: Input,
) -> Bool {
  changes = way.changes + changes_at(design, situation, mode, input)
  has_way_as_short(ways, design.mode_after(mode, input, situation), way.presses.size + 1, changes)
}

spec fn is_settled(
  design: Design,
  situation: Situation,
  ways: Map<ModeId, CountedWay>,
  mode: ModeId,
  way: CountedWay,
) -> Bool {
  every input: Input { is_tried(design, situation, ways, mode, way, input) }
}

// What this input runs in the mode has a way that's as good as this one and one more press.
spec fn is_counted(
  design: Design,
  situation: Situation,
  ways: Map<CommandId, CountedWay>,
  mode: ModeId,
  input: Input,
  way: CountedWay,
) -> Bool {
  if design.runs(mode, input, situation) is some(command) {
    has_way_as_short(ways, command, way.presses.size + 1, way.changes)
  } else {
    true
  }
}

proof fn one_more_press(
  design: Design,
  situation: Situation,
  from: ModeId,
  way: [Input],
  input: Input,
) {
  spec mode = ends_in(design, situation, from, way)
  claim ends_in(design, situation, from, way + [input]) == design.mode_after(mode, input, situation)
  claim ends_with(design, situation, from, way + [input]) == design.runs(mode, input, situation)
  claim times_changed(design, situation, from, way + [input])
    == times_changed(design, situation, from, way) + changes_at(design, situation, mode, input)
  claim times_changed(design, situation, from, lead_up(way + [input]))
    == times_changed(design, situation, from, way)
  claim if is_allowed(design, situation, from, way)
      and design.runs(mode, input, situation) is not none {
    is_allowed(design, situation, from, way + [input])
  }
}

// Once every mode is settled, no run of presses can get ahead of the ways that are known.
proof fn settled_ways_are_shortest(
  design: Design,
  situation: Situation,
  from: ModeId,
  ways: Map<ModeId, CountedWay>,
  presses: [Input],
) {
  require has_way_as_short(ways, from, 0, 0)
  require every mode, way in ways { is_settled(design, situation, ways, mode, way) }

  spec changes = times_changed(design, situation, from, presses)
  claim has_way_as_short(ways, ends_in(design, situation, from, presses), presses.size, changes)

  if presses.size > 0 {
    settled_ways_are_shortest(design, situation, from, ways, presses[..presses.size - 1])
  }
}

spec fn modes_left(design: Design, ways: Map<ModeId, CountedWay>) -> Int {
  design.modes.keys().count(mode => not ways.has(mode))
}

spec fn total_presses(ways: Map<ModeId, CountedWay>) -> Int {
  ways.values().sum(way => way.presses.size)
}

spec fn total_changes(ways: Map<ModeId, CountedWay>) -> Int {
  ways.values().sum(way => way.changes)
}

// A mode has been found, or a way has got better. That can't go on forever, so the search ends.
spec fn is_better(
  design: Design,
  ways: Map<ModeId, CountedWay>,
  before: Map<ModeId, CountedWay>,
) -> Bool {
  (modes_left(design, ways), total_presses(ways), total_changes(ways))
    < (modes_left(design, before), total_presses(before), total_changes(before))
}

proof fn a_new_mode_leaves_fewer(
  modes: [ModeId],
  before: Map<ModeId, CountedWay>,
  ways: Map<ModeId, CountedWay>,
  found: ModeId,
) {
  require every mode: ModeId { ways.has(mode) == (before.has(mode) or mode == found) }

  spec (left, left_before) =
    (modes.count(mode => not ways.has(mode)), modes.count(mode => not before.has(mode)))
  claim if modes.has(found) and not before.has(found) {
    left < left_before
  } else {
    left == left_before
  }

  if modes.size > 0 {
    a_new_mode_leaves_fewer(modes[..modes.size - 1], before, ways, found)
  }
}
