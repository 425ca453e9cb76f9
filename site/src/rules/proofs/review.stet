part of review

spec fn is_clear(design: Design) -> Bool {
  every finding: Finding { not is_due(design, finding) }
}

proof fn a_clear_design_is_safe(design: Design) {
  require is_clear(design)
  claim faults.is_safe_to_drive(design)

  prove every mode, _ in design.modes { is_driver_mode(design, mode) } by {
    prove not is_due(design, :trap(mode)) and not is_due(design, :driving_trap(mode))
    prove not is_due(design, :never_opened(mode))
  }

  prove every mode, _ in design.modes { faults.can_leave_harmlessly(design, mode) } by {
    prove not is_due(design, :costly_exit(mode))
  }

  prove every command, _ in design.commands {
    not is_buried(design, command) and not is_costly_way(design, command)
  } by {
    prove not is_due(design, :buried(command)) and not is_due(design, :costly_way(command))
  }
}

proof fn a_clear_design_is_steady(design: Design) {
  require is_clear(design)
  claim faults.keeps_commands_in_place(design)

  prove every mode: ModeId {
    every input: Input {
      if design.assigned(mode, input) is some(command) and not is_excused(design, mode, input) {
        faults.home_of(design, command) is some(home) and design.assigned(mode, home) == command
      }
    }
  } by {
    prove not is_due(design, :odd(mode, input)) and not is_due(design, :moved(mode, input))
    habits.a_placed_command_has_a_home(design, mode, input)
  }
}

proof fn a_clear_design_passes_its_tasks(design: Design) {
  require is_clear(design)
  claim faults.passes_its_tasks(design)

  prove every id, task in design.tasks {
    can_be_done(design, :parked, task) and (task.is_parked_only or is_in_time(design, task))
  } by {
    prove not is_due(design, :impossible(id)) and not is_due(design, :undrivable(id))
    prove not is_due(design, :too_slow(id))
  }
}

// Adding an empty mode never changes which slots are inconsistent.
pub proof fn an_empty_mode_changes_no_inconsistency(
  design: Design,
  id: ModeId,
  name: Str,
  parent: ModeId,
  picture: Picture,
) {
  require not design.modes.has(id)

  spec larger = with_mode(design, id, name, parent, picture)
  claim every finding: Finding {
    if finding is :odd(_, _) | :moved(_, _) { is_due(larger, finding) == is_due(design, finding) }
  }

  if design.modes.has(parent) { habits.an_empty_mode_changes_no_habit(design, larger, id) }
}

// Only the claim above uses this. A spec function couldn't assume that the edit returns.
fn with_mode(design: Design, id: ModeId, name: Str, parent: ModeId, picture: Picture) -> Design {
  var larger = copy design
  larger.put_mode(id, name, parent, picture)
  larger
}
