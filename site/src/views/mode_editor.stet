// The dialog in which a mode is added, changed or deleted.
import unicode
import widgets/dialog { Dialog }
import widgets/toasts
import ../rules/design { Design, Mode, ModeId, Picture, the_map }
import ../rules/drafts
import ../rules/habits
import ../state/choice
import ../state/place
import ../state/workspace
import ./mode_select { ModeSelect }
import ./name_field { NameField, RenameNotice, name_problem }

// `id` is none for a new mode.
pub view ModeEditor(id: ModeId?) {
  live stored = stored_in(workspace.design, id)
  var draft = copy @stored
  var wants_usual_slots = id is none
  var has_tried = false
  var last_seen = copy workspace.design

  task follow_other_tabs {
    restart on workspace.design

    lost = choice.lost_modes(@last_seen, workspace.design)
    @draft = drafts.updated_mode(@draft, stored_in(@last_seen, id), @stored, lost)
    @last_seen = workspace.design
  }

  live taken =
    workspace.design.modes.filter((other, _) => id != other).map((_, mode) => copy mode.name)
  live problem = name_problem(@draft.name, @taken)

  fn save() {
    @has_tried = true
    if @problem is not none { return }
    target = id else workspace.design.unused_mode_id()
    mode = Mode { ..@draft, name: unicode.trim(@draft.name) }
    should_fill = @wants_usual_slots
    is_saved = workspace.change(it => {
      shared = if should_fill { habits.shared_slots(it) } else { [] }
      it.put_mode(target, mode.name, mode.parent, mode.picture)
      for (input, command) in shared { it.assign(target, input, command) }
    })

    if not is_saved { return }
    place.show_mode(target)
    place.close_editor()
  }

  fn delete(target: ModeId) {
    name = copy @stored.name
    if not workspace.change(it => it.remove_mode(target)) { return }
    toasts.show("Deleted {name}. Commands that opened it now stay put.")
    place.close_editor()
  }

  <Dialog aria-label="Mode" on.close={place.close_editor()}>
    <h2>
      if id is none { "New mode" } else { "Edit mode" }
    </h2>
    <form on.submit={save()}>
      <RenameNotice name={@stored.name}/>
      <NameField name={edit @draft.name} problem={if @has_tried { @problem } else { none }}/>
      <label>
        "Going back leads to" <ModeSelect mode={@draft.parent} on.choose={@draft.parent = value}/>
      </label>
      <label>
        "Picture on the display"
        <select value={edit @draft.picture}>
          for picture in Picture.all { <option value={picture.name}>{picture.name}</option> }
        </select>
      </label>
      if id is none {
        <label>
          <input type="checkbox" checked={edit @wants_usual_slots}/>
          "Fill in the slots that most modes share"
        </label>
      }
      <footer>
        if id is some(known) and known != the_map {
          <button type="button" class="danger" on.click={delete(known)}>"Delete"</button>
        }
        <button type="button" on.click={place.close_editor()}>"Cancel"</button>
        <button class="primary">"Save"</button>
      </footer>
    </form>
  </Dialog>
}

fn stored_in(design: Design, id: ModeId?) -> Mode {
  if id is some(known) and design.modes.get(known) is some(mode) { mode } else { Mode { name: "" } }
}
