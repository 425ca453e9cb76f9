import ./model
import ./small {
  back, finish, mark, mute, open_preview, open_search, preview, results, say_it, search, show_map,
  sound_design, type_it,
}

test "the worst case leaves out a mode that can't be opened, and a trap" {
  var design = sound_design()
  design.put_mode(ModeId(9), "Attic", preview, :list)
  design.assign(ModeId(9), :back, back)
  expect count(Survey(design), mute, ModeId(9), :driving) == :presses(3)
  expect worst_count(Survey(design), mute) == :presses(2)
  design.assign(preview, :map, none)
  expect worst_count(Survey(design), mute) == :presses(3)
  design.assign(preview, :back, none)
  expect worst_count(Survey(design), mute) == :presses(2)
}

test "the worst case tells a locked command from one that a driver has no way to" {
  var design = sound_design()
  design.remove_command(say_it)
  expect worst_count(Survey(design), finish) == :locked
  expect worst_count(Survey(design), open_preview) == :no_way
}

test "a bar runs from the nearest commands to those with no way" {
  var design = sound_design()
  design.remove_command(say_it)
  bar = spread(Survey(design), search, :driving)
  expect bar.keys() == [:presses(1), :presses(2), :locked, :no_way]
  expect bar.values() == [2, 2, 2, 1]
  expect spread(Survey(Design("Empty")), the_map, :driving).is_empty()
}

fn figure(found: Count) -> Int? {
  if found is :presses(presses) { presses } else { none }
}

test "the counts and the worst cases are the plain model's" (seed: u32) {
  design = model.tangled_design(seed)
  survey = Survey(design)
  for command, _ in design.commands {
    expect figure(worst_count(survey, command)) == model.worst(design, command)
    for from, _ in design.modes {
      for situation in Situation.all {
        expect figure(count(survey, command, from, situation))
          == model.fewest(design, situation, from, :command(command))
      }
    }
  }
}

test "a warning names the presses that count, in their order, each once" {
  var design = sound_design()
  mark(edit design, [open_search, say_it, open_preview, back])
  for mode in [search, results, preview] { design.assign(mode, :map, none) }
  survey = Survey(design)
  expect directions(survey, open_search, the_map)?.warning == []
  expect directions(survey, open_preview, the_map)?.warning == [open_search, say_it]
  expect directions(survey, say_it, preview)?.warning == [back]
  expect directions_to_mode(survey, preview, the_map, :driving)?.warning
    == [open_search, say_it, open_preview]
  expect directions_to_mode(survey, the_map, the_map, :driving)?.warning == []
}

test "a driver's way is given with its warning, though a parked one leaves the trip alone" {
  var design = sound_design()
  mark(edit design, [say_it])
  expect directions(Survey(design), open_preview, the_map)
    == Directions { presses: [:ok, :ok, :ok], situation: :driving, warning: [say_it] }
}

test "a parked way's warning follows it through a locked step" {
  var design = sound_design()
  design.remove_command(say_it)
  mark(edit design, [type_it, open_preview])
  expect directions(Survey(design), finish, search) == Directions {
    presses: [:star, :ok, :ok],
    situation: :parked,
    warning: [type_it, open_preview],
  }
}

fn expect_warning(design: Design, from: ModeId, goal: model.Goal, found: Directions?) {
  way = found else return
  marked =
    model.marked_on(design, way.situation, from, goal, way.presses) else panic("it's refused")
  expect way.warning == Set.of(marked).keys()
}

test "every warning is the plain model's" (seed: u32) {
  design = model.crowded_design(seed)
  survey = Survey(design)
  for from, _ in design.modes {
    for command, _ in design.commands {
      expect_warning(design, from, :command(command), directions(survey, command, from))
    }

    for mode, _ in design.modes {
      for situation in Situation.all {
        expect_warning(design, from, :mode(mode), directions_to_mode(survey, mode, from, situation))
      }
    }
  }
}
