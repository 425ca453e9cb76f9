// A field in which a command is found by its name, for a slot or for a task's step.
import unicode
import widgets/combobox { Combobox }
import ../rules/design { CommandId }
import ../state/workspace
import ./keys { Marks }

// Offers those of `commands` whose names have the query, in the order given. `details` draws the
// rest of a command's row.
pub view CommandSearch(
  commands: List<CommandId>,
  edit query: Text,
  mode: combobox.Mode,
  details: view(CommandId),
  on.pick: CommandId,
  ...Combobox,
) {
  live wanted = unicode.lower(unicode.trim(@query))
  live matches =
    commands.filter(id => unicode.lower(workspace.design.commands[id].name).contains(@wanted))

  <Combobox
    mode={mode}
    text={@query}
    options={@matches}
    no_options="No command has that name. You can add one under Press counts."
    on.input={@query = value}
    on.pick={on.pick(value)}
    ...
  >
    view row(id) {
      command = workspace.design.commands.get(id) else return
      <span class="option-name">{command.name}</span>
      <Marks command={command}/>
      details(id)
    }
  </Combobox>
}
