import random
import ./design { Command, the_map }
import ./model
import ./small {
  back, finish, mark, mute, open_preview, preview, results, say_it, search, show_map, sound_design,
  type_it,
}

fn review_of(design: Design) -> List<Finding> { review(Survey(design)) }

expect review_of(sound_design()) == []
expect review_of(Design("Empty")) == []

test "a mode whose only way out is locked is a trap while driving" {
  var design = sound_design()
  design.assign(preview, :map, none)
  design.assign(preview, :back, none)
  expect review_of(design) == [:driving_trap(preview)]
}

test "two modes that lead only to each other are both traps" {
  var design = sound_design()
  for input in [Input.map, :back] { design.assign(results, input, none) }
  for input in [Input.map, :ok] { design.assign(preview, input, none) }
  expect design.assigned(preview, :back) == back
  expect review_of(design) == [:trap(results), :trap(preview), :unassigned]
  expect unassigned(design) == [finish]
}

test "a mode that nothing opens is still flagged as a trap" {
  var design = sound_design()
  design.put_mode(ModeId(9), "Attic", the_map, :list)
  expect review_of(design) == [:trap(ModeId(9)), :never_opened(ModeId(9))]
}

test "an exit is costly only if every driving way changes the trip, at whatever step" {
  var design = sound_design()
  mark(edit design, [show_map])

  // Going back is a harmless exit, though it's too long a way to Mute.
  expect review_of(design) == [:costly_way(mute)]

  // Going back now ends in Search. Preview's Finish is unmarked, but it's locked.
  design.assign(search, :back, none)
  expect review_of(design)
    == [:costly_exit(search), :costly_exit(results), :costly_exit(preview), :costly_way(mute)]
  design.put_command(finish, Command { ..design.commands[finish], is_locked: false })
  expect review_of(design) == [:costly_way(mute)]
}

test "marks change no other finding" (seed: u32) {
  design = model.tangled_design(seed)
  var unmarked = copy design
  for id, command in design.commands {
    unmarked.put_command(id, Command { ..command, changes_trip: false })
  }

  expect review_of(design).filter(it => it is not :costly_exit(_) | :costly_way(_))
    == review_of(unmarked)
}

// The sound design with a few marks, urgent commands and slots changed, so that its review is
// often still empty.
fn nearly_sound_design(seed: u32) -> Design {
  var dice = random.new(seed), design = sound_design()
  design.urgent_limit = 2 + dice.below(3)
  for id, command in copy design.commands {
    is_urgent = command.is_urgent or (not command.is_locked and dice.below(8) == 0)
    design.put_command(id, Command { ..command, is_urgent, changes_trip: dice.below(3) == 0 })
  }

  for _ in 0..dice.below(4) {
    (mode, input) = (ModeId(dice.below(4)), [Input.map, :back, :menu][dice.below(3)])
    design.assign(mode, input, design.commands.keys().get(dice.below(10)))
    design.set_deliberate(mode, input, true)
  }

  design
}

test "with an empty review, each urgent command has a harmless way from every mode" (seed: u32) {
  design = nearly_sound_design(seed)
  if not review_of(design).is_empty() { return }
  for id, command in design.commands {
    for mode, _ in design.modes {
      if command.is_urgent {
        expect model.has_harmless_way(design, mode, id, design.urgent_limit)
      }
    }
  }
}

test "a way is costly from just the modes that the plain model gives" (seed: u32) {
  design = if each(true, false) { model.crowded_design(seed) } else { nearly_sound_design(seed) }
  survey = Survey(design)
  for id, _ in design.commands {
    expect costly_from(survey, id) == model.costly_modes(design, id)
  }
}

test "a harmless way has to be within the limit, and open to a driver" {
  var design = sound_design()
  mark(edit design, [show_map, mute])

  // Preview's Finish is unmarked, but it's locked.
  for (limit, modes) in [(2, [results, preview][..]), (3, [preview][..])] {
    design.urgent_limit = limit
    expect review_of(design) == [:costly_way(mute)] and costly_from(Survey(design), mute) == modes
  }

  design.urgent_limit = Int.max_value()
  expect review_of(design) == []
  design.urgent_limit = 1
  expect review_of(design) == [:buried(mute)]
}

test "an urgent command may be at the limit, and no deeper" {
  var design = sound_design()
  design.assign(preview, :map, none)
  expect review_of(design) == [:buried(mute)]
  expect too_far_from(Survey(design), mute) == [preview]
  design.urgent_limit = 3
  expect review_of(design) == []
}

test "a mode that can't be opened buries nothing, until something opens it" {
  var design = sound_design()
  attic = ModeId(9)
  design.put_mode(attic, "Attic", preview, :list)
  design.assign(attic, :back, back)
  expect Survey(design).way_to_command(mute, attic, :driving)?.size == 3
  expect review_of(design) == [:never_opened(attic)]
  design.put_command(type_it, Command { name: "Climb up", effect: :opens(attic), is_locked: true })
  expect review_of(design) == [:buried(mute)]
  expect too_far_from(Survey(design), mute) == [attic]
}

test "an urgent command that's locked is too far from everywhere" {
  var design = sound_design()
  design.put_command(mute, Command { name: "Mute", is_urgent: true, is_locked: true })
  expect too_far_from(Survey(design), mute) == [the_map, search, results, preview]
}

test "a mode that opens only when parked hides its commands, but still needs the urgent ones" {
  var design = sound_design()
  design.put_command(say_it, Command { name: "Say it", effect: :opens(results), is_locked: true })
  expect review_of(design) == [:behind_lock(open_preview)]
  design.assign(preview, :map, none)
  expect review_of(design) == [:buried(mute), :behind_lock(open_preview)]
}

test "an input is odd only against more than half of the modes where it's filled" {
  var design = sound_design()
  design.assign(the_map, :back, mute)
  expect review_of(design) == [:odd(the_map, :back)]
  design.assign(search, :back, none)
  expect review_of(design) == [:odd(the_map, :back)]
  design.assign(results, :back, none)
  expect review_of(design) == []
}

test "adding empty modes never changes which slots are inconsistent" (seed: u32) {
  var design = model.tangled_design(seed)
  before = inconsistencies(design)
  for _ in 0..6 {
    design.put_mode(design.unused_mode_id(), "Empty", the_map, :list)
    expect inconsistencies(design) == before
  }
}

test "a command's usual input is its commonest, or on a tie the earlier mode's" {
  var design = sound_design()
  design.assign(search, :menu, mute)
  expect review_of(design) == [:moved(search, :menu)]
  design.assign(results, :menu, mute)
  expect review_of(design) == [:moved(the_map, :voice)]
  design.assign(the_map, :menu, mute)
  expect review_of(design) == []
}

test "a deliberate slot isn't flagged, until it gets another command" {
  var design = sound_design()
  design.assign(the_map, :back, mute)
  design.set_deliberate(the_map, :back, true)
  design.assign(the_map, :back, mute)
  expect review_of(design) == []
  design.assign(the_map, :back, finish)
  expect review_of(design).has(:odd(the_map, :back))
}

test "the findings are the plain model's, each once, with the most serious first" (seed: u32) {
  set_time_limit(120s)
  design = model.timed_design(seed)
  expect review_of(design) == model.findings(design)
}

test "tasks and times change no other finding" (seed: u32) {
  others = review_of(model.timed_design(seed))
    .filter(it => it is not :impossible(_) | :undrivable(_) | :too_slow(_))
  expect others == review_of(model.tangled_design(seed))
}
