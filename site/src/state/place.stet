// Where the designer is in the page.
import ../rules/controls { Input }
import ../rules/design { CommandId, ModeId, TaskId, the_map }
import ./choice { choice }

pub table Tab | label: Str {
  assign      | "Assign"
  slots       | "All slots"
  tree        | "Mode tree"
  counts      | "Press counts"
  tasks       | "Tasks"
  drive       | "Test drive"
  print       | "Print"
}

// What a dialog is open for.
pub type Editing =
  | slot(ModeId, Input)
  | command(CommandId)
  | new_command
  | mode(ModeId)
  | new_mode
  | task(TaskId)
  | new_task

pub var tab = Tab.assign
pub var editing: Editing? = none
live chosen_mode = choice<ModeId>(id => :mode(id))
live chosen_origin = choice<ModeId>(id => :mode(id))

pub live mode = @chosen_mode.current else the_map

// The mode that Press counts counts from.
pub live origin = @chosen_origin.current else the_map

pub fn show_tab(chosen: Tab) { @tab = chosen }

pub fn show_mode(id: ModeId) {
  @chosen_mode.choose(id)
  @tab = :assign
}

pub fn count_from(id: ModeId) { @chosen_origin.choose(id) }

pub fn open_editor(subject: Editing) { @editing = subject }

pub fn close_editor() { @editing = none }
