import ../state/place
import ../state/workspace
import ./command_editor { CommandEditor }
import ./mode_editor { ModeEditor }
import ./slot_picker { SlotPicker }

// Draws the open dialog, unless another tab has deleted what it's about.
pub view Editors() {
  match place.editing {
    some(:slot(mode, input)) if workspace.design.modes.has(mode) => <SlotPicker
      mode={mode}
      input={input}
    />
    some(:command(id)) if workspace.design.commands.has(id) => <CommandEditor key={id} id={id}/>
    some(:new_command) => <CommandEditor id={none}/>
    some(:mode(id)) if workspace.design.modes.has(id) => <ModeEditor key={id} id={id}/>
    some(:new_mode) => <ModeEditor id={none}/>
    else => {}
  }
}
