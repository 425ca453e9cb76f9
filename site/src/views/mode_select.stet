import ../rules/design { ModeId }
import ../state/workspace

pub view ModeSelect(mode: ModeId, on.choose: ModeId) {
  <select value={Int(mode)} on.change={on.choose(ModeId(value))}>
    for id, choice in workspace.design.modes { <option value="{Int(id)}">{choice.name}</option> }
  </select>
}
