import ../state/place
import ../state/workspace
import ./slot_picker { SlotPicker }

// Draws the open dialog, unless another tab has deleted what it's about.
pub view Editors() {
  match place.editing {
    some(:slot(mode, input)) if workspace.design.modes.has(mode) => <SlotPicker
      mode={mode}
      input={input}
    />
    else => {}
  }
}
