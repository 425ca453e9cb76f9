// The dialog in which a mode is added, changed or deleted.
import ../rules/design { Design, Mode, ModeId, Picture }
import ../rules/drafts
import ../rules/habits
import ../state/choice { Subject }
import ../state/place
import ../state/workspace
import ./form { Form }
import ./mode_select { ModeSelect }

// `id` is none for a new mode.
pub view ModeEditor(id: ModeId?) {
  live stored = stored_in(workspace.design, id)
  var draft = copy @stored
  var wants_usual_slots = id is none
  live watcher = workspace.watch_design(on.change: follow_other_tab(value))

  fn follow_other_tab(was: Design) {
    lost = choice.lost_modes(was, workspace.design)
    @draft = drafts.updated_mode(@draft, stored_in(was, id), @stored, lost)
  }

  fn save(name: Text) {
    target = id else workspace.design.unused_mode_id()
    mode = Mode { ..@draft, name }
    should_fill = @wants_usual_slots
    is_saved = workspace.change(it => {
      shared = if should_fill { habits.shared_slots(it) } else { [] }
      it.put_mode(target, mode.name, mode.parent, mode.picture)
      for (input, command) in shared { it.assign(target, input, command) }
    })

    if not is_saved { return }
    place.show_mode(target)
    place.close_editor()
  }

  <Form
    kind={:mode}
    subject={id.map(it => Subject.mode(it))}
    name={edit @draft.name}
    on.save={save(value)}
  >
    <label>
      "Going back leads to" <ModeSelect mode={@draft.parent} on.choose={@draft.parent = value}/>
    </label>
    <label>
      "Picture on the display"
      <select value={edit @draft.picture}>
        for picture in Picture.all { <option value={picture.name}>{picture.name}</option> }
      </select>
    </label>
    if id is none {
      <label>
        <input type="checkbox" checked={edit @wants_usual_slots}/>
        "Fill in the slots that most modes share"
      </label>
    }
  </Form>
}

fn stored_in(design: Design, id: ModeId?) -> Mode {
  if id is some(known) and design.modes.get(known) is some(mode) { mode } else { Mode { name: "" } }
}
