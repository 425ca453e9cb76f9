import ./design { Command, CommandId, the_map }
import ./model
import ./small {
  back, finish, mute, open_preview, open_search, preview, say_it, show_map, sound_design, type_it,
}

fn timed(design: Design, situation: Situation, steps: List<CommandId?>) -> Timing {
  quickest(design, situation, Task { name: "Task", steps })
}

fn way(presses: List<Input>, time: Tenths) -> Timing { :way(TimedWay { presses, time }) }

test "a press does one step at most, and the last press's new screen is read too" {
  design = sound_design()
  expect timed(design, :driving, [mute, mute]) == way([:voice, :voice], 20)
  expect timed(design, :driving, [open_search]) == way([:ok], 22)
  expect timed(design, :driving, [say_it, mute]) == way([:ok, :ok, :map, :voice], 76)
}

test "a command that opens the mode that's showing has no screen to read" {
  var design = sound_design()
  design.assign(the_map, :hold_map, show_map)
  expect timed(design, :parked, [show_map]) == way([:hold_map], 18)
}

test "a locked step or a gap stops a task there" {
  design = sound_design()
  expect timed(design, :parked, [mute, type_it]) == way([:voice, :ok, :star], 54)
  expect timed(design, :driving, [mute, type_it, finish]) == :stuck(1)
  expect timed(design, :parked, [mute, mute, none, mute]) == :stuck(2)
}

test "a command that changes the trip is run only at its turn, even if it's one of the steps" {
  var design = sound_design()
  design.put_command(say_it, Command { ..design.commands[say_it], changes_trip: true })
  expect timed(design, :driving, [open_preview]) == :stuck(0)
  expect timed(design, :driving, [open_preview, say_it]) == :stuck(0)
  expect timed(design, :driving, [say_it, open_preview]) == way([:ok, :ok, :ok], 66)
  expect timed(design, :driving, [say_it, mute, open_preview]) == :stuck(2)
}

test "a task is timed from its starting mode" {
  task = Task { name: "Leave", start: preview, steps: [back, back] }
  expect quickest(sound_design(), :driving, task) == way([:back, :back], 44)
}

test "a task's time, presses and blocked step are the plain model's" (seed: u32) {
  set_time_limit(120s)
  design = model.timed_design(seed)
  for _, task in design.tasks {
    for situation in Situation.all {
      match quickest(design, situation, task) {
        :stuck(step) => expect model.blocked_step(design, situation, task) == step + 1
        :way(found) => {
          time = Int(found.time)
          expect model.follow(design, situation, task, found.presses) == time
          expect model.quickest(design, situation, task, task.steps.size)
            == (time, found.presses.size)
        }
      }
    }
  }
}
