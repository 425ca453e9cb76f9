import ./design { the_map }
import ./small {
  back, mark, mute, open_preview, open_search, preview, results, say_it, search, show_map,
  small_design, type_it,
}

// Typing is a locked shortcut from the map to the results, and speaking is the long way round.
fn with_a_locked_shortcut() -> Design {
  var design = small_design()
  design.assign(the_map, :star, type_it)
  design.assign(the_map, :ok, open_search)
  design.assign(search, :hold_voice, say_it)
  design.assign(results, :turn_right, open_preview)
  design.assign(results, :back, back)
  design
}

fn command_ways(design: Design, situation: Situation, from: ModeId) -> Map<CommandId, CountedWay> {
  ways_to_commands(design, situation, from, ways_to_modes(design, situation, from))
}

test "a locked shortcut counts when parked, and the long way counts when driving" {
  design = with_a_locked_shortcut()
  parked = command_ways(design, :parked, the_map)
  driving = command_ways(design, :driving, the_map)
  expect parked[open_preview].presses == [:star, :turn_right]
  expect driving[open_preview].presses == [:ok, :hold_voice, :turn_right]
  expect parked[type_it].presses == [:star] and not driving.has(type_it)
}

test "a command on no slot has no way, and nor has a mode that nothing leads to" {
  design = with_a_locked_shortcut()
  expect not command_ways(design, :parked, the_map).has(mute)
  expect ways_to_modes(design, :parked, results).keys() == [results, search, preview]
}

test "the nearest mode that offers a command is used, and a tap before a hold" {
  var design = with_a_locked_shortcut()
  design.assign(preview, :map, mute)
  design.assign(search, :hold_map, mute)
  design.assign(search, :knob, mute)
  expect command_ways(design, :driving, the_map)[mute].presses == [:ok, :knob]
}

test "a shorter way is kept, even if a longer one would leave the trip alone" {
  var design = with_a_locked_shortcut()
  mark(edit design, [type_it])
  expect ways_to_modes(design, :parked, the_map)[results]
    == CountedWay { presses: [:star], changes: 1 }
}

test "each press of a marked command counts, but not the last press of a way to a command" {
  var design = small_design()
  mark(edit design, [back, mute])
  for mode in [preview, results, search] { design.assign(mode, :back, back) }
  design.assign(search, :voice, mute)
  expect ways_to_modes(design, :driving, preview)[search].changes == 2
  expect command_ways(design, :driving, preview)[mute].changes == 2

  design.assign(results, :hold_ok, open_search)
  design.assign(search, :hold_map, show_map)
  expect ways_to_modes(design, :driving, preview)[the_map]
    == CountedWay { presses: [:back, :hold_ok, :hold_map], changes: 1 }
}

test "a way that replaces a marked one wins no tie by the marked one's input" {
  var design = small_design()
  mark(edit design, [type_it])
  design.assign(the_map, :star, type_it)
  design.assign(the_map, :ok, open_search)
  design.assign(the_map, :hold_ok, say_it)
  for mode in [search, results] { design.assign(mode, :knob, open_preview) }
  expect ways_to_modes(design, :parked, the_map)[preview].presses == [:ok, :knob]
  expect command_ways(design, :parked, the_map)[open_preview].presses == [:ok, :knob]
}
