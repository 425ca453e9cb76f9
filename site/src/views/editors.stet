import widgets/toasts
import ../rules/design { Design }
import ../state/choice
import ../state/place { Editing }
import ../state/workspace
import ./command_editor { CommandEditor }
import ./mode_editor { ModeEditor }
import ./slot_picker { SlotPicker }
import ./task_editor { TaskEditor }

// Draws the open dialog, and closes it if another tab takes away what it's about.
pub view Editors() {
  live watcher = workspace.watch_design(on.change: close_if_gone(value))

  match place.editing {
    some(:slot(mode, input)) => <SlotPicker mode={mode} input={input}/>
    some(:command(id)) => <CommandEditor key={id} id={id}/>
    some(:new_command) => <CommandEditor id={none}/>
    some(:mode(id)) => <ModeEditor key={id} id={id}/>
    some(:new_mode) => <ModeEditor id={none}/>
    some(:task(id)) => <TaskEditor key={id} id={id}/>
    some(:new_task) => <TaskEditor id={none}/>
    none => {}
  }
}

// Hiding the dialog isn't enough, since the id may come back, and for something else.
fn close_if_gone(was: Design) {
  if place.editing is some(editing) and is_gone(editing, was, workspace.design) {
    toasts.show("Another tab has deleted what you were editing.", kind: :warning)
    place.close_editor()
  }
}

// If something else has taken the id, a form stays open and says what it now edits. A slot's dialog
// has no such notice, so it closes then too.
fn is_gone(editing: Editing, was: Design, now: Design) -> Bool {
  match editing {
    :slot(mode, _) => not choice.is_kept(:mode(mode), was, now)
    :command(id) => not now.commands.has(id)
    :mode(id) => not now.modes.has(id)
    :task(id) => not now.tasks.has(id)
    :new_command | :new_mode | :new_task => false
  }
}
