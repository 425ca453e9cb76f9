// What the rules' tests share. The small design's slots are empty, so that each test can fill its
// own.
import ./controls { Input }
import ./design { Command, CommandId, Design, ModeId, the_map }

pub const search = ModeId(1)
pub const results = ModeId(2)
pub const preview = ModeId(3)

pub const show_map = CommandId(0)
pub const back = CommandId(1)
pub const open_search = CommandId(2)
pub const say_it = CommandId(3)
pub const type_it = CommandId(4)
pub const open_preview = CommandId(5)
pub const mute = CommandId(6)
pub const finish = CommandId(7)

pub fn small_design() -> Design {
  var design = Design("Small")
  design.put_mode(search, "Search", the_map, :list)
  design.put_mode(results, "Results", search, :list)
  design.put_mode(preview, "Preview", results, :route)
  design.put_command(show_map, Command { name: "Show map", effect: :opens(the_map) })
  design.put_command(back, Command { name: "Go back", effect: :goes_back })
  design.put_command(open_search, Command { name: "Open search", effect: :opens(search) })
  design.put_command(say_it, Command { name: "Say it", effect: :opens(results) })
  design.put_command(type_it, Command { name: "Type it", effect: :opens(results), is_locked: true })
  design.put_command(open_preview, Command { name: "Open preview", effect: :opens(preview) })
  design.put_command(mute, Command { name: "Mute", is_urgent: true })
  design.put_command(finish, Command { name: "Finish", effect: :opens(the_map), is_locked: true })
  design
}

// Marks the commands as changing the trip.
pub fn mark(edit design: Design, commands: [CommandId]) {
  for id in commands {
    design.put_command(id, Command { ..design.commands[id], changes_trip: true })
  }
}

// Generated designs use only these inputs, so that their slots collide and every run of presses can
// be tried.
pub const few_inputs: List<Input> = [:back, :turn_right, :hold_knob]

type ModeNumber = Int where 0 <= it < 4
type InputNumber = Int where 0 <= it < 3
type CommandNumber = Int where 0 <= it < 8
pub data Filling { mode: ModeNumber, input: InputNumber, command: CommandNumber }

pub fn filled_with(fillings: [Filling]) -> Design {
  var design = small_design()
  for filling in fillings {
    design.assign(ModeId(filling.mode), few_inputs[filling.input], CommandId(filling.command))
  }

  design
}

// A design with nothing wrong. Mute is on the map, which is one press from every other mode.
pub fn sound_design() -> Design {
  var design = small_design()
  design.assign(the_map, :ok, open_search)
  design.assign(the_map, :voice, mute)
  design.assign(search, :ok, say_it)
  design.assign(search, :star, type_it)
  design.assign(results, :ok, open_preview)
  design.assign(preview, :ok, finish)
  for mode in [search, results, preview] {
    design.assign(mode, :map, show_map)
    design.assign(mode, :back, back)
  }

  design
}
