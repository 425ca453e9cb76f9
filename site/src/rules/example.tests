import ./review { review }
import ./survey { Survey }

test "the example has forty commands, and just the faults that were left in it" {
  design = example_design()
  expect design.commands.size == 40 and design.modes.size == 9
  expect review(Survey(design)) == [
    :driving_trap(Screen.keyboard.id()),
    :trap(Screen.settings.id()),
    :buried(Stock.cancel.id()),
    :odd(Screen.keyboard.id(), :back),
    :moved(Screen.preview.id(), :hold_star),
    :behind_lock(Stock.night.id()),
  ]
}

expect example_design().commands.values().filter(it => it.changes_trip).map(it => copy it.name) == [
  "Cancel route", "Navigate home", "Start guidance", "Add as a stop", "Avoid tolls",
  "Avoid highways", "Take detour",
]
