import ./design { Command, Situation }
import ./model
import ./small { Filling, back, filled_with, mute, preview, search, show_map, sound_design }

test "a trap is offered the usual way out, on its usual input" {
  var design = sound_design()
  for input in [Input.map, :back] { design.assign(preview, input, none) }
  expect suggest(Survey(design), :driving_trap(preview)) == :fill(show_map, :map, [preview])
}

test "a trap isn't offered a way out that changes the trip" {
  var design = Design("Two modes")
  (settings, open, cancel) = (ModeId(1), CommandId(0), CommandId(1))
  design.put_mode(settings, "Settings", the_map, :list)
  design.put_command(open, Command { name: "Open settings", effect: :opens(settings) })
  design.put_command(cancel, Command { name: "Cancel route", effect: :opens(the_map) })
  design.assign(the_map, :ok, open)
  design.assign(the_map, :star, cancel)
  expect suggest(Survey(design), :trap(settings)) == :fill(cancel, :star, [settings])

  design.put_command(cancel, Command { ..design.commands[cancel], changes_trip: true })
  expect review(Survey(design)) == [:trap(settings)]
  expect suggest(Survey(design), :trap(settings)) is none
}

test "a commoner exit that's marked gives way to going back, if the parent's own exit is harmless" {
  var design = sound_design()
  design.put_command(show_map, Command { ..design.commands[show_map], changes_trip: true })
  design.assign(preview, :back, none)
  expect suggest(Survey(design), :costly_exit(preview)) == :fill(back, :back, [preview])
  design.assign(search, :back, none)
  expect suggest(Survey(design), :costly_exit(preview)) is none
}

test "a costly way isn't offered a fix that would bury its command" {
  var design = Design("House")
  (list, attic, stairs) = (ModeId(1), ModeId(2), ModeId(3))
  (open, cancel, leave, climb) = (CommandId(0), CommandId(1), CommandId(2), CommandId(3))
  design.put_mode(attic, "Attic", the_map, :list)
  design.put_mode(list, "List", the_map, :list)
  design.put_command(open, Command { name: "Open list", effect: :opens(list) })
  design.put_command(cancel, Command {
    name: "Cancel",
    effect: :opens(the_map),
    changes_trip: true,
  })

  design.put_command(leave, Command { name: "Leave", effect: :goes_back, is_urgent: true })
  design.assign(the_map, :ok, open)
  design.assign(the_map, :back, leave)
  design.assign(list, :star, cancel)
  expect suggest(Survey(design), :costly_way(leave)) == :fill(leave, :back, [list])

  // That would now open the attic, which is two presses from the map.
  design.put_mode(stairs, "Stairs", the_map, :list)
  design.put_command(climb, Command { name: "Climb down", effect: :opens(stairs) })
  design.assign(attic, :ok, climb)
  design.assign(stairs, :star, cancel)
  design.put_mode(list, "List", attic, :list)
  expect review(Survey(design)).has(:costly_way(leave))
  expect suggest(Survey(design), :costly_way(leave)) is none
}

test "nothing is suggested for a full mode, or for an urgent command that's locked" {
  var design = sound_design()
  for input in Input.all { design.assign(preview, input, mute) }
  expect suggest(Survey(design), :trap(preview)) is none
  design.put_command(mute, Command { name: "Mute", is_urgent: true, is_locked: true })
  expect suggest(Survey(design), :buried(mute)) is none
}

test "a fix clears its finding, and no mode loses a command" (fillings: List<Filling>, pick: u8) {
  set_time_limit(120s)
  design = filled_with(fillings)
  survey = Survey(design)
  findings = review(survey)
  if findings.is_empty() { return }
  finding = findings[Int(pick) % findings.size]
  fix = suggest(survey, finding) else return

  var fixed = copy design
  fix.apply(edit fixed)
  expect not review(Survey(fixed)).has(finding)
  expect fixed.commands == design.commands
  for id, mode in design.modes {
    expect mode.slots.all((_, slot) => fixed.modes[id].offers(slot.command))
  }
}

test "in a tangled design, a fix clears its finding and makes no way longer" (seed: u32, pick: u8) {
  set_time_limit(120s)
  design = model.tangled_design(seed)
  findings = model.findings(design)
  if findings.is_empty() { return }
  finding = findings[Int(pick) % findings.size]
  fix = suggest(Survey(design), finding) else return

  var fixed = copy design
  fix.apply(edit fixed)
  expect not model.findings(fixed).has(finding)

  // A trap isn't mended by turning it into the other kind, or into a costly exit.
  if finding is :trap(mode) | :driving_trap(mode) | :costly_exit(mode) {
    expect model.fewest(fixed, :driving, mode, :mode(the_map)) is not none
    expect model.modes_with_harmless_exit(fixed).has(mode)
  }

  for from, _ in design.modes {
    for command, _ in design.commands {
      for situation in Situation.all {
        before = model.fewest(design, situation, from, :command(command)) else continue
        expect model.fewest(fixed, situation, from, :command(command)) is some(after)
          and after <= before
      }
    }
  }
}

test "no finding's fix changes a deliberate slot" (seed: u32) {
  set_time_limit(120s)
  design = model.tangled_design(seed)
  survey = Survey(design)
  for finding in review(survey) {
    fix = suggest(survey, finding) else continue
    var fixed = copy design
    fix.apply(edit fixed)
    for id, mode in design.modes {
      for input, slot in mode.slots {
        if slot.is_deliberate { expect fixed.slot(id, input) == slot }
      }
    }
  }
}

test "tasks change no fix, and get none of their own" (seed: u32, pick: u8) {
  set_time_limit(120s)
  survey = Survey(model.timed_design(seed))
  findings = review(survey)
  if findings.is_empty() { return }
  finding = findings[Int(pick) % findings.size]
  if finding is :impossible(_) | :undrivable(_) | :too_slow(_) {
    expect suggest(survey, finding) is none
  } else {
    expect suggest(survey, finding) == suggest(Survey(model.tangled_design(seed)), finding)
  }
}
