// The dialog in which a task is added, changed or deleted.
import unicode
import widgets/dialog { Dialog }
import widgets/toasts
import ../rules/design { Design, Steps, Task, TaskId }
import ../rules/drafts { TaskDraft }
import ../state/choice
import ../state/place
import ../state/workspace
import ./mode_select { ModeSelect }
import ./name_field { NameField, RenameNotice, name_problem }
import ./step_list { StepList }

// `id` is none for a new task.
pub view TaskEditor(id: TaskId?) {
  live stored = stored_in(workspace.design, id)
  var draft = copy @stored
  var has_tried = false
  var last_seen = copy workspace.design

  task follow_other_tabs {
    restart on workspace.design

    edited = with_gaps(@draft, @last_seen, workspace.design)
    was = with_gaps(stored_in(@last_seen, id), @last_seen, workspace.design)
    @draft =
      drafts.updated_task(edited, was, @stored, choice.lost_modes(@last_seen, workspace.design))
    @last_seen = workspace.design
  }

  live taken = workspace.design.tasks.filter((other, _) => id != other).map((_, it) => copy it.name)
  live problem = name_problem(@draft.name, @taken)

  fn save() {
    @has_tried = true
    if @problem is not none { return }
    target = id
    task = Task {
      name: unicode.trim(@draft.name),
      start: @draft.start,
      is_parked_only: @draft.is_parked_only,
      steps: Steps.of(@draft.steps()) else return,
    }

    is_saved = workspace.change(it => it.put_task(target else it.unused_task_id(), task))
    if is_saved { place.close_editor() }
  }

  fn delete(target: TaskId) {
    name = copy @stored.name
    if not workspace.change(it => it.remove_task(target)) { return }
    toasts.show("Deleted {name}.")
    place.close_editor()
  }

  <Dialog aria-label="Task" on.close={place.close_editor()}>
    <h2>
      if id is none { "New task" } else { "Edit task" }
    </h2>
    <form on.submit={save()}>
      <RenameNotice name={@stored.name}/>
      <NameField
        name={edit @draft.name}
        problem={if @has_tried { @problem } else { none }}
        longest={none}
      />
      <label>
        "Starting mode" <ModeSelect mode={@draft.start} on.choose={@draft.start = value}/>
      </label>
      <label>
        <input type="checkbox" role="switch" checked={edit @draft.is_parked_only}/>"Parked only"
      </label>
      <StepList draft={edit @draft}/>
      if @has_tried and @draft.rows.is_empty() {
        <small class="danger" role="alert">"Give it at least one step."</small>
      }
      <footer>
        if id is some(known) {
          <button type="button" class="danger" on.click={delete(known)}>"Delete"</button>
        }
        <button type="button" on.click={place.close_editor()}>"Cancel"</button>
        <button class="primary">"Save"</button>
      </footer>
    </form>
  </Dialog>
}

fn stored_in(design: Design, id: TaskId?) -> TaskDraft {
  if id is some(known) and design.tasks.get(known) is some(task) {
    drafts.task_draft(task)
  } else {
    TaskDraft {}
  }
}

// Another tab may delete a command that the form has, and a new one may get its id.
fn with_gaps(take draft: TaskDraft, was: Design, now: Design) -> TaskDraft {
  for edit row in draft.rows {
    if row.command is some(id) and not choice.is_kept(:command(id), was, now) { row.command = none }
  }

  draft
}
