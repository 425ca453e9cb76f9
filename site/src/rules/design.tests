import ./small { back, finish, mute, results, search, small_design, type_it }

test "going back leads to the parent of the mode that it's run in" {
  var design = small_design()
  design.assign(search, :back, back)
  design.assign(results, :back, back)
  expect design.mode_after(results, :back, :driving) == search
  expect design.mode_after(search, :back, :driving) == the_map
}

test "a command that stays put, and an empty slot, leave the screen as it was" {
  var design = small_design()
  design.assign(results, :voice, mute)
  expect design.mode_after(results, each(Input.voice, :star), each(Situation.parked, :driving))
    == results
}

test "a locked command runs only when parked" {
  var design = small_design()
  design.assign(search, :ok, type_it)
  expect design.runs(search, :ok, :parked) == type_it
  expect design.mode_after(search, :ok, :parked) == results
  expect design.runs(search, :ok, :driving) is none
  expect design.mode_after(search, :ok, :driving) == search
}

test "a slot outlasts a change to its mode, and can be emptied" {
  var design = small_design()
  design.assign(search, :voice, mute)
  design.put_mode(search, "Find", results, :tiles)
  expect design.assigned(search, :voice) == mute
  design.assign(search, :voice, none)
  expect design.assigned(search, :voice) is none
}

test "an edit that names something missing does nothing" {
  var design = small_design()
  design.assign(ModeId(99), :ok, mute)
  design.assign(search, :ok, CommandId(99))
  design.put_mode(search, "Find", ModeId(99), :list)
  design.put_command(mute, Command { name: "Mute", effect: :opens(ModeId(99)) })
  expect design == small_design()
}

test "a design reads back from JSON, unless a slot names a missing command" {
  var design = small_design()
  design.assign(search, :voice, mute)
  text = json.encode(design)
  expect json.try_decode<Design>(text) == design
  expect json.try_decode<Design>(text.replace(`"command":6`, `"command":60`)) is none
}

test "a file is refused if it leads to a missing mode, or has no usable limit" {
  text = json.encode(small_design())
  (good, bad) = each(
    (`"parent":2`, `"parent":20`),
    (`"opens":3`, `"opens":30`),
    (`"urgent_limit":2`, `"urgent_limit":0`),
  )
  expect text.contains(good)
  expect json.try_decode<Design>(text.replace(good, bad)) is none
}

test "a mode or a command that's added after a deletion replaces no other" {
  var design = small_design()
  design.remove_mode(search)
  design.remove_command(back)
  expect design.modes[results].parent == the_map
  design.put_mode(design.unused_mode_id(), "Attic", the_map, :list)
  design.put_command(design.unused_command_id(), Command { name: "Climb up" })
  expect design.modes.map((_, mode) => copy mode.name) == ["Map", "Results", "Preview", "Attic"]
  expect design.commands.size == 8
}

const errand = TaskId(0)

fn design_with_errand() -> Design {
  var design = small_design()
  design.put_task(errand, Task { name: "Errand", start: search, steps: [finish, mute, finish] })
  design.times.hold = 2.5
  design
}

test "deleting a command leaves gaps, which the command that gets its id doesn't fill" {
  var design = design_with_errand()
  design.remove_command(finish)
  expect design.unused_command_id() == finish
  design.put_command(finish, Command { name: "Wipe" })
  expect design.tasks[errand].steps == [none, mute, none]
  expect json.try_decode<Design>(json.encode(design)) == design
}

test "a task whose starting mode is deleted starts from the map" {
  var design = design_with_errand()
  design.remove_mode(results)
  expect design.tasks[errand].start == search
  design.remove_mode(search)
  expect design.tasks[errand].start == the_map
}

test "emptying the slots keeps tasks and times" {
  var design = design_with_errand()
  design.assign(search, :voice, mute)
  design.empty_slots()
  expect design == design_with_errand()
}

test "a task that names something missing isn't saved" {
  var design = design_with_errand()
  design.put_task(errand, Task { name: "Lost", start: ModeId(99), steps: [mute] })
  design.put_task(TaskId(1), Task { name: "Lost", steps: [mute, CommandId(99)] })
  expect design == design_with_errand()
}

test "tasks keep their order, and one that's added after a deletion replaces no other" {
  var design = design_with_errand()
  for name in ["B", "C"] {
    design.put_task(design.unused_task_id(), Task { name, steps: [mute] })
  }

  design.remove_task(errand)
  design.put_task(design.unused_task_id(), Task { name: "D", steps: [mute] })
  design.put_task(TaskId(1), Task { name: "E", steps: [back] })
  expect design.tasks.map((_, task) => copy task.name) == ["E", "C", "D"]
}

test "a file's tasks and times have to be within their bounds, and refer to nothing missing" {
  text = json.encode(design_with_errand())
  (good, other, is_read) = each(
    (`"start":1`, `"start":10`, false),
    (`[7,6,7]`, `[7,60,7]`, false),
    (`[7,6,7]`, `[]`, false),
    (`[7,6,7]`, `[null]`, true),
    (`[7,6,7]`, "[{"6,".repeat(19)}6]", true),
    (`[7,6,7]`, "[{"6,".repeat(20)}6]", false),
    (`"press":1.0`, `"press":0`, false),
    (`"hold":2.5`, `"hold":0.1`, true),
    (`"click":0.5`, `"click":-0.5`, false),
    (`"reading":1.2`, `"reading":9.25`, false),
    (`"limit":12.0`, `"limit":60`, true),
    (`"limit":12.0`, `"limit":60.1`, false),
  )
  expect text.contains(good)
  expect (json.try_decode<Design>(text.replace(good, other)) is not none) == is_read
}
