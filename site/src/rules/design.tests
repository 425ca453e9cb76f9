import ./small { back, mute, results, search, small_design, type_it }

test "going back leads to the parent of the mode that it's run in" {
  var design = small_design()
  design.assign(search, :back, back)
  design.assign(results, :back, back)
  expect design.mode_after(results, :back, :driving) == search
  expect design.mode_after(search, :back, :driving) == the_map
}

test "a command that stays put, and an empty slot, leave the screen as it was" {
  var design = small_design()
  design.assign(results, :voice, mute)
  expect design.mode_after(results, each(Input.voice, :star), each(Situation.parked, :driving))
    == results
}

test "a locked command runs only when parked" {
  var design = small_design()
  design.assign(search, :ok, type_it)
  expect design.runs(search, :ok, :parked) == type_it
  expect design.mode_after(search, :ok, :parked) == results
  expect design.runs(search, :ok, :driving) is none
  expect design.mode_after(search, :ok, :driving) == search
}

test "a slot outlasts a change to its mode, and can be emptied" {
  var design = small_design()
  design.assign(search, :voice, mute)
  design.put_mode(search, "Find", results, :tiles)
  expect design.assigned(search, :voice) == mute
  design.assign(search, :voice, none)
  expect design.assigned(search, :voice) is none
}

test "an edit that names something missing does nothing" {
  var design = small_design()
  design.assign(ModeId(99), :ok, mute)
  design.assign(search, :ok, CommandId(99))
  design.put_mode(search, "Find", ModeId(99), :list)
  design.put_command(mute, Command { name: "Mute", effect: :opens(ModeId(99)) })
  expect design == small_design()
}

test "a design reads back from JSON, unless a slot names a missing command" {
  var design = small_design()
  design.assign(search, :voice, mute)
  text = json.encode(design)
  expect json.try_decode<Design>(text) == design
  expect json.try_decode<Design>(text.replace(`"command":6`, `"command":60`)) is none
}

test "a file is refused if it leads to a missing mode, or has no usable limit" {
  text = json.encode(small_design())
  (good, bad) = each(
    (`"parent":2`, `"parent":20`),
    (`"opens":3`, `"opens":30`),
    (`"urgent_limit":2`, `"urgent_limit":0`),
  )
  expect text.contains(good)
  expect json.try_decode<Design>(text.replace(good, bad)) is none
}

test "a mode or a command that's added after a deletion replaces no other" {
  var design = small_design()
  design.remove_mode(search)
  design.remove_command(back)
  expect design.modes[results].parent == the_map
  design.put_mode(design.unused_mode_id(), "Attic", the_map, :list)
  design.put_command(design.unused_command_id(), Command { name: "Climb up" })
  expect design.modes.map((_, mode) => copy mode.name) == ["Map", "Results", "Preview", "Attic"]
  expect design.commands.size == 8
}
