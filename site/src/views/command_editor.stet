// The dialog in which a command is added, changed or deleted.
import unicode
import widgets/dialog { Dialog }
import widgets/toasts
import ../rules/design { Command, CommandId, Design, Effect }
import ../rules/drafts
import ../state/choice
import ../state/place
import ../state/workspace
import ./name_field { NameField, RenameNotice, name_problem }
import ./wording

// `id` is none for a new command.
pub view CommandEditor(id: CommandId?) {
  live stored = stored_in(workspace.design, id)
  var draft = copy @stored
  var has_tried = false
  var last_seen = copy workspace.design

  task follow_other_tabs {
    restart on workspace.design

    lost = choice.lost_modes(@last_seen, workspace.design)
    @draft = drafts.updated_command(@draft, stored_in(@last_seen, id), @stored, lost)
    @last_seen = workspace.design
  }

  live taken = workspace.design.commands
    .filter((other, _) => id != other)
    .map((_, command) => copy command.name)
  live problem = name_problem(@draft.name, @taken)

  fn save() {
    @has_tried = true
    if @problem is not none { return }
    (target, command) = (id, Command { ..@draft, name: unicode.trim(@draft.name) })
    is_saved = workspace.change(it => it.put_command(target else it.unused_command_id(), command))
    if is_saved { place.close_editor() }
  }

  fn delete(target: CommandId) {
    name = copy @stored.name
    if not workspace.change(it => it.remove_command(target)) { return }
    toasts.show("Deleted {name}, and emptied its slots.")
    place.close_editor()
  }

  <Dialog aria-label="Command" on.close={place.close_editor()}>
    <h2>
      if id is none { "New command" } else { "Edit command" }
    </h2>
    <form on.submit={save()}>
      <RenameNotice name={@stored.name}/>
      <NameField name={edit @draft.name} problem={if @has_tried { @problem } else { none }}/>
      <EffectField effect={edit @draft.effect}/>
      <label>
        <input type="checkbox" role="switch" checked={edit @draft.is_locked}/>
        "Lock it while driving"
      </label>
      <label>
        <input type="checkbox" role="switch" checked={edit @draft.is_urgent}/>"It's urgent"
      </label>
      <label>
        <input type="checkbox" role="switch" checked={edit @draft.changes_trip}/>
        "It changes the trip"
      </label>
      <footer>
        if id is some(known) {
          <button type="button" class="danger" on.click={delete(known)}>"Delete"</button>
        }
        <button type="button" on.click={place.close_editor()}>"Cancel"</button>
        <button class="primary">"Save"</button>
      </footer>
    </form>
  </Dialog>
}

fn stored_in(design: Design, id: CommandId?) -> Command {
  if id is some(known) and design.commands.get(known) is some(command) {
    command
  } else {
    Command { name: "" }
  }
}

view EffectField(edit effect: Effect) {
  live choices: List<Effect> =
    [Effect.stays, :goes_back] + workspace.design.modes.map((id, _) => Effect.opens(id))

  <label>
    "On the screen, it"
    <select value={Int(@choices.find(@effect) else 0)} on.change={@effect = @choices[value]}>
      for i, option in @choices key option {
        <option value="{i}">{wording.effect(workspace.design, option)}</option>
      }
    </select>
  </label>
}
