part of timing

// Where a run of presses leaves a task.
pub spec fn stage_of(design: Design, situation: Situation, task: Task, presses: [Input]) -> Stage {
  Stage {
    mode: ends_in(design, situation, task.start, presses),
    done: steps_done(design, situation, task, presses),
  }
}

spec fn leads_to(
  design: Design,
  situation: Situation,
  task: Task,
  way: TimedWay,
  stage: Stage,
) -> Bool {
  stage_of(design, situation, task, way.presses) == stage
    and keeps_turn(design, situation, task, way.presses)
    and is_allowed(design, situation, task.start, way.presses)
    and way.time == time_taken(design, situation, task.start, way.presses)
}

// The stage has a way that's quicker than this time, or as quick with no more presses.
spec fn has_way_as_quick(ways: Map<Stage, TimedWay>, stage: Stage, time: Int, count: Int) -> Bool {
  ways.get(stage) is some(way)
    and (way.time < time or (way.time == time and way.presses.size <= count))
}

// One more press after this way, at this stage, would be no improvement.
spec fn is_tried(
  design: Design,
  situation: Situation,
  task: Task,
  ways: Map<Stage, TimedWay>,
  stage: Stage,
  way: TimedWay,
  input: Input,
) -> Bool {
  next = stage_after(design, situation, task, stage, input) else return true
  time = way.time + design.times.of_press(input, changes_mode: next.mode != stage.mode)
  has_way_as_quick(ways, next, time, way.presses.size + 1)
}

spec fn is_settled(
  design: Design,
  situation: Situation,
  task: Task,
  ways: Map<Stage, TimedWay>,
  stage: Stage,
  way: TimedWay,
) -> Bool {
  every input: Input { is_tried(design, situation, task, ways, stage, way, input) }
}

// Each way is real. Wherever any presses lead in turn, there's a way that's as good.
spec fn has_quickest_to_stages(
  ways: Map<Stage, TimedWay>,
  design: Design,
  situation: Situation,
  task: Task,
) -> Bool {
  are_real = every stage, way in ways { leads_to(design, situation, task, way, stage) }
  are_real and every presses: List<Input> { is_matched(design, situation, task, ways, presses) }
}

spec fn is_matched(
  design: Design,
  situation: Situation,
  task: Task,
  ways: Map<Stage, TimedWay>,
  presses: [Input],
) -> Bool {
  time = time_taken(design, situation, task.start, presses)
  not keeps_turn(design, situation, task, presses)
    or has_way_as_quick(ways, stage_of(design, situation, task, presses), time, presses.size)
}

pub proof fn the_last_press(design: Design, situation: Situation, task: Task, presses: [Input]) {
  require presses.size > 0

  spec (earlier, input) = (presses[..presses.size - 1], presses[presses.size - 1])
  spec stage = stage_of(design, situation, task, earlier)
  spec next = stage_after(design, situation, task, stage, input)
  spec is_new_screen = design.mode_after(stage.mode, input, situation) != stage.mode
  claim keeps_turn(design, situation, task, presses)
    == (keeps_turn(design, situation, task, earlier) and next is not none)
  claim next is none or next == stage_of(design, situation, task, presses)
  claim time_taken(design, situation, task.start, presses)
    == time_taken(design, situation, task.start, earlier)
      + design.times.of_press(input, changes_mode: is_new_screen)
}

// Once every stage is settled, no run of presses can get ahead of the ways that are known.
proof fn settled_ways_are_quickest(
  design: Design,
  situation: Situation,
  task: Task,
  ways: Map<Stage, TimedWay>,
  presses: [Input],
) {
  require has_way_as_quick(ways, Stage { mode: task.start, done: 0 }, 0, 0)
  require every stage, way in ways { is_settled(design, situation, task, ways, stage, way) }
  claim is_matched(design, situation, task, ways, presses)

  if presses.size > 0 {
    settled_ways_are_quickest(design, situation, task, ways, presses[..presses.size - 1])
    the_last_press(design, situation, task, presses)
  }
}

spec fn all_stages(design: Design) -> [Stage] { stages_up_to(design.modes.keys(), most_steps) }

spec fn stages_up_to(modes: [ModeId], done: Size) -> [Stage] {
  claim every stage: Stage {
    if modes.has(stage.mode) and stage.done <= done { result.has(stage) }
  }

  last = modes.map(mode => Stage { mode, done })
  if done == 0 { last } else { stages_up_to(modes, done - 1) + last }
}

spec fn stages_left(stages: [Stage], ways: Map<Stage, TimedWay>) -> Int {
  stages.count(stage => not ways.has(stage))
}

spec fn total_time(ways: Map<Stage, TimedWay>) -> Int { ways.values().sum(way => way.time) }

spec fn total_presses(ways: Map<Stage, TimedWay>) -> Int {
  ways.values().sum(way => way.presses.size)
}

// A stage has been found, or a way has got better. That can't go on forever, so the search ends.
spec fn is_better(
  stages: [Stage],
  ways: Map<Stage, TimedWay>,
  before: Map<Stage, TimedWay>,
) -> Bool {
  (stages_left(stages, ways), total_time(ways), total_presses(ways))
    < (stages_left(stages, before), total_time(before), total_presses(before))
}

proof fn a_new_stage_leaves_fewer(
  stages: [Stage],
  before: Map<Stage, TimedWay>,
  ways: Map<Stage, TimedWay>,
  found: Stage,
) {
  require every stage: Stage { ways.has(stage) == (before.has(stage) or stage == found) }
  claim if stages.has(found) and not before.has(found) {
    stages_left(stages, ways) < stages_left(stages, before)
  } else {
    stages_left(stages, ways) == stages_left(stages, before)
  }

  if stages.size > 0 {
    a_new_stage_leaves_fewer(stages[..stages.size - 1], before, ways, found)
  }
}

proof fn a_better_way_is_progress(
  design: Design,
  before: Map<Stage, TimedWay>,
  ways: Map<Stage, TimedWay>,
  found: Stage,
) {
  require every stage: Stage { ways.has(stage) == (before.has(stage) or stage == found) }
  require if before.has(found) {
    (total_time(ways), total_presses(ways)) < (total_time(before), total_presses(before))
  } else {
    design.modes.has(found.mode) and found.done <= most_steps
  }

  claim is_better(all_stages(design), ways, before)

  a_new_stage_leaves_fewer(all_stages(design), before, ways, found)
}
