import ./design { the_map }
import ./small {
  back, mute, open_preview, open_search, preview, results, say_it, search, small_design, type_it,
}

// Typing is a locked shortcut from the map to the results, and speaking is the long way round.
fn with_a_locked_shortcut() -> Design {
  var design = small_design()
  design.assign(the_map, :star, type_it)
  design.assign(the_map, :ok, open_search)
  design.assign(search, :hold_voice, say_it)
  design.assign(results, :turn_right, open_preview)
  design.assign(results, :back, back)
  design
}

test "a locked shortcut counts when parked, and the long way counts when driving" {
  design = with_a_locked_shortcut()
  parked = ways_to_commands(design, :parked, the_map)
  driving = ways_to_commands(design, :driving, the_map)
  expect parked[open_preview] == [:star, :turn_right]
  expect driving[open_preview] == [:ok, :hold_voice, :turn_right]
  expect parked[type_it] == [:star] and not driving.has(type_it)
}

test "a command on no slot has no way, and nor has a mode that nothing leads to" {
  design = with_a_locked_shortcut()
  expect not ways_to_commands(design, :parked, the_map).has(mute)
  expect ways_to_modes(design, :parked, results).keys() == [results, search, preview]
}

test "the nearest mode that offers a command is used, and a tap before a hold" {
  var design = with_a_locked_shortcut()
  design.assign(preview, :map, mute)
  design.assign(search, :hold_map, mute)
  design.assign(search, :knob, mute)
  expect ways_to_commands(design, :driving, the_map)[mute] == [:ok, :knob]
}
