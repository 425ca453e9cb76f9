// The dialog in which a command is added, changed or deleted.
import ../rules/design { Command, CommandId, Design, Effect }
import ../rules/drafts
import ../state/choice { Subject }
import ../state/place
import ../state/workspace
import ./form { Form }
import ./wording

// `id` is none for a new command.
pub view CommandEditor(id: CommandId?) {
  live stored = stored_in(workspace.design, id)
  var draft = copy @stored
  live watcher = workspace.watch_design(on.change: follow_other_tab(value))

  fn follow_other_tab(was: Design) {
    lost = choice.lost_modes(was, workspace.design)
    @draft = drafts.updated_command(@draft, stored_in(was, id), @stored, lost)
  }

  fn save(name: Text) {
    (target, command) = (id, Command { ..@draft, name })
    is_saved = workspace.change(it => it.put_command(target else it.unused_command_id(), command))
    if is_saved { place.close_editor() }
  }

  <Form
    kind={:command}
    subject={id.map(it => Subject.command(it))}
    name={edit @draft.name}
    on.save={save(value)}
  >
    <EffectField effect={edit @draft.effect}/>
    <label>
      <input type="checkbox" role="switch" checked={edit @draft.is_locked}/>
      "Lock it while driving"
    </label>
    <label>
      <input type="checkbox" role="switch" checked={edit @draft.is_urgent}/>"It's urgent"
    </label>
    <label>
      <input type="checkbox" role="switch" checked={edit @draft.changes_trip}/>
      "It changes the trip"
    </label>
  </Form>
}

fn stored_in(design: Design, id: CommandId?) -> Command {
  if id is some(known) and design.commands.get(known) is some(command) {
    command
  } else {
    Command { name: "" }
  }
}

view EffectField(edit effect: Effect) {
  live choices: List<Effect> =
    [Effect.stays, :goes_back] + workspace.design.modes.map((id, _) => Effect.opens(id))

  <label>
    "On the screen, it"
    <select value={Int(@choices.find(@effect) else 0)} on.change={@effect = @choices[value]}>
      for i, option in @choices key option {
        <option value="{i}">{wording.effect(workspace.design, option)}</option>
      }
    </select>
  </label>
}
