// A design: its screen modes, its commands, which input runs which command in each mode, and the
// tasks that it's timed on.
import json { Json }
import ./controls { Input }
import ./times { Times }

pub type ModeId = distinct Int
pub type CommandId = distinct Int
pub type TaskId = distinct Int

// The mode that a drive starts in, and that every other mode should lead back to.
pub const the_map = ModeId(0)

pub table Situation | label: Str {
  parked            | "Parked"
  driving           | "Driving"
}

// What a command does to the screen. `goes_back` leads to the parent of whichever mode it's run in.
pub type Effect = stays | goes_back | opens(ModeId)

pub data Command {
  name: Text,
  effect: Effect = :stays,
  is_locked: Bool = false,  // It's refused while the car is moving.
  is_urgent: Bool = false,
  // A command that has this is called marked. A driver shouldn't have to run it on the way to
  // anything else, be that a mode, another command or a task's next step.
  changes_trip: Bool = false,
}

// A deliberate slot is one that the designer has said may differ from the other modes.
pub data Slot { command: CommandId, is_deliberate: Bool = false }

// The picture that stands for a mode on the drawn display.
pub type Picture = map | route | list | tiles | keyboard | switches

pub data Mode {
  name: Text,
  parent: ModeId = the_map,
  picture: Picture = :list,
  slots: Map<Input, Slot> = Map(),
}

pub fn Mode.offers(self, command: CommandId) -> Bool {
  @slots.any((_, slot) => slot.command == command)
}

pub fn Mode.inputs_for(self, command: CommandId) -> List<Input> {
  Input.all.filter(input => @slots.get(input)?.command == command)
}

pub const most_steps = 20

// A step that's none is a gap, where a command was deleted.
pub type Steps = List<CommandId?> where 1 <= it.size <= most_steps

pub data Task { name: Text, start: ModeId = the_map, is_parked_only: Bool = false, steps: Steps }

pub type PressLimit = Int where it >= 1, "must be at least 1"

pub type Design {
  pub name: Text,
  pub urgent_limit: PressLimit = 2,  // The most presses that an urgent command may take.
  pub readonly modes: Map<ModeId, Mode>,
  pub readonly commands: Map<CommandId, Command>,
  pub readonly tasks: Map<TaskId, Task> = Map(),
  pub times: Times = Times {},
}
  // There's always a map, and nothing refers to a mode or a command that isn't there.
  claim @modes.has(the_map)
  claim every _, mode in @modes { @modes.has(mode.parent) }
  claim every _, mode in @modes {
    every _, slot in mode.slots { @commands.has(slot.command) }
  }
  claim every _, command in @commands {
    if command.effect is :opens(target) { @modes.has(target) }
  }
  claim every _, task in @tasks { @modes.has(task.start) }
  claim every _, task in @tasks {
    every step in task.steps {
      if step is some(id) { @commands.has(id) }
    }
  }

pub Design is Json

// A design that has only the map, and no commands.
pub fn Design.new(name: Str) -> Design {
  var modes = Map<ModeId, Mode>()
  modes[the_map] = Mode { name: "Map", picture: :map }
  Design { name, modes, commands: Map() }
}

pub fn Design.slot(self, mode: ModeId, input: Input) -> Slot? {
  (try @modes.get(mode)).slots.get(input)
}

pub fn Design.assigned(self, mode: ModeId, input: Input) -> CommandId? {
  // The other claims read slots through this, so it's tied to the fields themselves.
  claim if @modes.has(mode) and @modes[mode].slots.has(input) {
    result == @modes[mode].slots[input].command
  } else {
    result is none
  }

  @slot(mode, input)?.command
}

pub fn Design.command_on(self, mode: ModeId, input: Input) -> Command? {
  @commands[try @assigned(mode, input)]
}

// The command that a press runs. The search and the test drive both ask here, so they can't
// disagree.
pub fn Design.runs(self, mode: ModeId, input: Input, situation: Situation) -> CommandId? {
  claim match @assigned(mode, input) {
    some(id) if situation == :parked or not @commands[id].is_locked => result == id
    else => result is none
  }

  id = try @assigned(mode, input)
  if situation == :driving and @commands[id].is_locked { none } else { id }
}

// The mode that's showing after a press. One that runs nothing leaves the screen as it was.
pub fn Design.mode_after(self, mode: ModeId, input: Input, situation: Situation) -> ModeId {
  claim if @modes.has(mode) { @modes.has(result) }

  // A locked command never takes a driver anywhere.
  claim if situation == :driving
      and @command_on(mode, input) is some(command)
      and command.is_locked {
    result == mode
  }

  // A command that runs leads where its effect says.
  claim match @runs(mode, input, situation).map(id => @commands[id].effect) {
    some(:opens(target)) => result == target
    some(:goes_back) => result == @modes[mode].parent
    some(:stays) | none => result == mode
  }

  id = @runs(mode, input, situation) else return mode
  match @commands[id].effect {
    :stays => mode
    :goes_back => @modes[mode].parent
    :opens(target) => target
  }
}

// The two designs differ in their slots at most.
pub spec fn has_same_frame(one: Design, other: Design) -> Bool {
  has_same_settings(one, other)
    and identical(one.commands, other.commands)
    and identical(one.tasks, other.tasks)
    and has_same_modes(one, other)
}

pub spec fn has_same_settings(one: Design, other: Design) -> Bool {
  one.name == other.name and one.urgent_limit == other.urgent_limit and one.times == other.times
}

// Their slots may differ.
pub spec fn has_same_modes(one: Design, other: Design) -> Bool {
  every id: ModeId {
    one.modes.get(id)?.name == other.modes.get(id)?.name
      and one.modes.get(id)?.parent == other.modes.get(id)?.parent
      and one.modes.get(id)?.picture == other.modes.get(id)?.picture
  }
}

// Each edit below does nothing if it names a mode or a command that isn't there, as it may when
// another tab has just removed one.

// Fills a slot, or empties it if `command` is none.
pub fn Design.assign(edit self, mode: ModeId, input: Input, command: CommandId?) {
  claim if @modes.has(mode) and (command is none or (command is some(id) and @commands.has(id))) {
    @assigned(mode, input) == command
  }

  claim every other: ModeId {
    every slot: Input {
      (other == mode and slot == input) or @slot(other, slot) == (old self).slot(other, slot)
    }
  }

  claim has_same_frame(self, old self)

  if not @modes.has(mode) or @assigned(mode, input) == command { return }
  match command {
    some(id) => if @commands.has(id) { @modes[mode].slots[input] = Slot { command: id } }
    none => @modes[mode].slots.swap_remove(input)
  }
}

pub fn Design.set_deliberate(edit self, mode: ModeId, input: Input, is_deliberate: Bool) {
  claim has_same_frame(self, old self)
  claim every other: ModeId {
    every each: Input {
      if other == mode and each == input and (old self).slot(mode, input) is some(slot) {
        @slot(other, each) == Slot { ..slot, is_deliberate }
      } else {
        @slot(other, each) == (old self).slot(other, each)
      }
    }
  }

  command = @assigned(mode, input) else return
  @modes[mode].slots[input] = Slot { command, is_deliberate }
}

// Adds a mode, or changes one and keeps its slots.
pub fn Design.put_mode(edit self, id: ModeId, name: Str, parent: ModeId, picture: Picture) {
  claim if old @modes.has(parent) {
    @modes.get(id) is some(mode)
      and mode.name == name
      and mode.parent == parent
      and mode.picture == picture
  } else {
    identical(self, old self)
  }

  claim every other: ModeId {
    other == id or identical(@modes.get(other), (old @modes).get(other))
  }

  claim every input: Input { @slot(id, input) == (old self).slot(id, input) }
  claim identical(@commands, old @commands) and has_same_settings(self, old self)
  claim identical(@tasks, old @tasks)

  if not @modes.has(parent) { return }
  slots = if @modes.get(id) is some(mode) { copy mode.slots } else { Map<Input, Slot>() }
  @modes[id] = Mode { name, parent, picture, slots }
}

// Adds a command, or changes one.
pub fn Design.put_command(edit self, id: CommandId, command: Command) {
  claim if command.effect is :opens(target) and not @modes.has(target) {
    identical(self, old self)
  } else {
    @commands.get(id) == command
  }

  claim every other: CommandId {
    other == id or @commands.get(other) == (old @commands).get(other)
  }

  claim identical(@modes, old @modes) and has_same_settings(self, old self)
  claim identical(@tasks, old @tasks)

  if command.effect is :opens(target) and not @modes.has(target) { return }
  @commands[id] = command
}

// The task's starting mode and commands are all in the design.
pub fn Design.has_parts_of(self, task: Task) -> Bool {
  claim result
    == (@modes.has(task.start) and every step in task.steps {
      if step is some(id) { @commands.has(id) }
    })

  @modes.has(task.start) and task.steps.all(step => step.map(id => @commands.has(id)) else true)
}

// Adds a task, or changes one.
pub fn Design.put_task(edit self, id: TaskId, task: Task) {
  claim if (old self).has_parts_of(task) {
    @tasks.get(id) == task
  } else {
    identical(self, old self)
  }

  claim every other: TaskId { other == id or @tasks.get(other) == (old @tasks).get(other) }
  claim identical(self, Design { ..old self, tasks: @tasks })

  if @has_parts_of(task) { @tasks[id] = task }
}

pub fn Design.remove_task(edit self, id: TaskId) {
  claim every other: TaskId {
    @tasks.get(other) == if other == id { none } else { (old @tasks).get(other) }
  }

  claim identical(self, Design { ..old self, tasks: @tasks })

  @tasks.retain((other, _) => other != id)
}

// Deletes a command, empties the slots that had it, and leaves a gap at each step that had it.
pub fn Design.remove_command(edit self, id: CommandId) {
  claim every other: CommandId {
    @commands.get(other) == if other == id { none } else { (old @commands).get(other) }
  }

  claim every mode: ModeId {
    every input: Input {
      @slot(mode, input)
        == if (old self).assigned(mode, input) == id { none } else { (old self).slot(mode, input) }
    }
  }

  claim every other: TaskId { @tasks.has(other) == (old @tasks).has(other) }
  claim every other, was in old @tasks {
    @tasks.get(other) is some(task)
      and task == Task { ..was, steps: task.steps }
      and task.steps == was.steps.map(step => if step == id { none } else { step })
  }

  claim has_same_modes(self, old self) and has_same_settings(self, old self)

  for _, edit task in @tasks {
    task.steps = task.steps.map(step => if step == id { none } else { step })
  }

  for _, edit mode in @modes { mode.slots.retain((_, slot) => slot.command != id) }
  @commands.retain((other, _) => other != id)
}

// Deletes any mode but the map. Commands that opened it stay put, modes that went back to it go
// back to the map, and tasks that started from it start from the map.
pub fn Design.remove_mode(edit self, id: ModeId) {
  claim if id == the_map { identical(self, old self) }
  claim if id != the_map {
    every other: ModeId {
      @modes.has(other) == (other != id and (old @modes).has(other))
    }
  }

  claim if id != the_map {
    every other, mode in @modes {
      (old @modes).get(other) is some(was) and identical(mode, Mode {
        ..was,
        parent: if was.parent == id { the_map } else { was.parent },
      })
    }
  }

  claim if id != the_map {
    every other, was in old @commands {
      @commands.get(other)
        == Command { ..was, effect: if was.effect == :opens(id) { :stays } else { was.effect } }
    }
  }

  claim every other: TaskId {
    @tasks.get(other) == (old @tasks).get(other)
      .map(was => Task { ..was, start: if was.start == id { the_map } else { was.start } })
  }

  claim every other, _ in @commands { (old @commands).has(other) }
  claim has_same_settings(self, old self)

  if id == the_map { return }
  for _, edit command in @commands {
    if command.effect == :opens(id) { command.effect = :stays }
  }

  for _, edit mode in @modes {
    if mode.parent == id { mode.parent = the_map }
  }

  for _, edit task in @tasks {
    if task.start == id { task.start = the_map }
  }

  @modes.retain((other, _) => other != id)
}

pub fn Design.empty_slots(edit self) {
  claim has_same_frame(self, old self)
  claim every _, mode in @modes { mode.slots.is_empty() }

  for _, edit mode in @modes { mode.slots.clear() }
}

pub fn Design.unused_mode_id(self) -> ModeId {
  claim not @modes.has(result)

  var number = @modes.size
  while @modes.has(ModeId(number)) { number += 1 }
  ModeId(number)
}

pub fn Design.unused_command_id(self) -> CommandId {
  claim not @commands.has(result)

  var number = @commands.size
  while @commands.has(CommandId(number)) { number += 1 }
  CommandId(number)
}

pub fn Design.unused_task_id(self) -> TaskId {
  claim not @tasks.has(result)

  var number = @tasks.size
  while @tasks.has(TaskId(number)) { number += 1 }
  TaskId(number)
}
