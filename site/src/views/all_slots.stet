// The tab that has every slot of every mode in one table, where a button's habits can be seen.
import fields
import extra/data_table { column }
import ../rules/controls { Control, Input }
import ../rules/design { ModeId }
import ../rules/habits
import ../state/place
import ../state/workspace
import ./keys { Marks }

data Line { input: Input }
pub Line is fields.Fields

const lines = Control.all.flat_map(control => control.inputs()).map(input => Line { input })

pub view AllSlots() {
  // A mode's column has its id for a field.
  live columns = [column("input", "Input", sortable: false)] + workspace.design.modes.map(
    (id, mode) => column("{Int(id)}", mode.name, cell_class: "wrap", has_data: false)
  )
  live table = data_table.table(lines, line => "{line.input.name}", @columns)

  <p class="muted">
    "Read along a row to see how steady a button is. Green is what it does in most modes, and amber is flagged."
  </p>
  <data_table.Table table={@table} class="matrix pin-first" label="All slots" cards={false}>
    view cell(line, field) {
      match field.to_int() {
        some(id) => <Cell mode={ModeId(id)} input={line.input}/>
        none => <strong>{line.input.label}</strong>
      }
    }
  </data_table.Table>
}

view Cell(mode: ModeId, input: Input) {
  live assigned = workspace.design.assigned(mode, input)
  live command = workspace.design.command_on(mode, input)

  screen = workspace.design.modes.get(mode) else return

  <button
    class="plain cell on-{input.name}"
    class.usual={
      @assigned is not none and @assigned == habits.shared_command(workspace.design, input)
    }
    class.flagged={workspace.is_inconsistent(mode, input)}
    aria-label="{input.label} in {screen.name}: {@command?.name else "empty"}"
    on.click={place.open_editor(:slot(mode, input))}
  >
    if @command is some(command) {
      "{command.name} " <Marks command={command}/>
    } else {
      <span class="muted">"·"</span>
    }
  </button>
}
