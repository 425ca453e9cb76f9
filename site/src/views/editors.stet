import ../state/place
import ../state/workspace
import ./command_editor { CommandEditor }
import ./mode_editor { ModeEditor }
import ./slot_picker { SlotPicker }
import ./task_editor { TaskEditor }

// Draws the open dialog, unless another tab has deleted what it's about.
pub view Editors() {
  live is_subject_gone = match place.editing {
    some(:slot(mode, _)) | some(:mode(mode)) => not workspace.design.modes.has(mode)
    some(:command(id)) => not workspace.design.commands.has(id)
    some(:task(id)) => not workspace.design.tasks.has(id)
    some(:new_command) | some(:new_mode) | some(:new_task) | none => false
  }

  // Hiding it isn't enough, since the id may come back, and for something else.
  task close_for_good {
    run while @is_subject_gone

    place.close_lost_editor()
  }

  if @is_subject_gone { return }
  match place.editing {
    some(:slot(mode, input)) => <SlotPicker mode={mode} input={input}/>
    some(:command(id)) => <CommandEditor key={id} id={id}/>
    some(:new_command) => <CommandEditor id={none}/>
    some(:mode(id)) => <ModeEditor key={id} id={id}/>
    some(:new_mode) => <ModeEditor id={none}/>
    some(:task(id)) => <TaskEditor key={id} id={id}/>
    some(:new_task) => <TaskEditor id={none}/>
    none => {}
  }
}
