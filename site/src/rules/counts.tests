import ./model
import ./small { back, finish, mute, open_preview, preview, say_it, search, sound_design }

test "the worst case leaves out a mode that can't be opened, and a trap" {
  var design = sound_design()
  design.put_mode(ModeId(9), "Attic", preview, :list)
  design.assign(ModeId(9), :back, back)
  expect count(Survey(design), mute, ModeId(9), :driving) == :presses(3)
  expect worst_count(Survey(design), mute) == :presses(2)
  design.assign(preview, :map, none)
  expect worst_count(Survey(design), mute) == :presses(3)
  design.assign(preview, :back, none)
  expect worst_count(Survey(design), mute) == :presses(2)
}

test "the worst case tells a locked command from one that a driver has no way to" {
  var design = sound_design()
  design.remove_command(say_it)
  expect worst_count(Survey(design), finish) == :locked
  expect worst_count(Survey(design), open_preview) == :no_way
}

test "a bar runs from the nearest commands to those with no way" {
  var design = sound_design()
  design.remove_command(say_it)
  bar = spread(Survey(design), search, :driving)
  expect bar.keys() == [:presses(1), :presses(2), :locked, :no_way]
  expect bar.values() == [2, 2, 2, 1]
  expect spread(Survey(Design("Empty")), the_map, :driving).is_empty()
}

fn figure(found: Count) -> Int? {
  if found is :presses(presses) { presses } else { none }
}

test "the counts and the worst cases are the plain model's" (seed: u32) {
  design = model.tangled_design(seed)
  survey = Survey(design)
  for command, _ in design.commands {
    expect figure(worst_count(survey, command)) == model.worst(design, command)
    for from, _ in design.modes {
      for situation in Situation.all {
        expect figure(count(survey, command, from, situation))
          == model.fewest(design, situation, from, :command(command))
      }
    }
  }
}
