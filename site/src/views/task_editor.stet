// The dialog in which a task is added, changed or deleted.
import ../rules/design { Design, Steps, Task, TaskId }
import ../rules/drafts { TaskDraft }
import ../state/choice { Subject }
import ../state/place
import ../state/workspace
import ./form { Form }
import ./mode_select { ModeSelect }
import ./step_list { StepList }

// `id` is none for a new task.
pub view TaskEditor(id: TaskId?) {
  live stored = stored_in(workspace.design, id)
  var draft = copy @stored
  var last_seen = copy workspace.design

  task follow_other_tabs {
    restart on workspace.design

    edited = with_gaps(@draft, @last_seen, workspace.design)
    was = with_gaps(stored_in(@last_seen, id), @last_seen, workspace.design)
    @draft =
      drafts.updated_task(edited, was, @stored, choice.lost_modes(@last_seen, workspace.design))
    @last_seen = workspace.design
  }

  fn save(name: Text) {
    target = id
    task = Task {
      name,
      start: @draft.start,
      is_parked_only: @draft.is_parked_only,
      steps: Steps.of(@draft.steps()) else return,
    }

    is_saved = workspace.change(it => it.put_task(target else it.unused_task_id(), task))
    if is_saved { place.close_editor() }
  }

  <Form
    kind={:task}
    subject={id.map(it => Subject.task(it))}
    name={edit @draft.name}
    fields_problem={if @draft.rows.is_empty() { "Give it at least one step." } else { none }}
    on.save={save(value)}
  >
    <label>
      "Starting mode" <ModeSelect mode={@draft.start} on.choose={@draft.start = value}/>
    </label>
    <label>
      <input type="checkbox" role="switch" checked={edit @draft.is_parked_only}/>"Parked only"
    </label>
    <StepList draft={edit @draft}/>
  </Form>
}

fn stored_in(design: Design, id: TaskId?) -> TaskDraft {
  if id is some(known) and design.tasks.get(known) is some(task) {
    drafts.task_draft(task)
  } else {
    TaskDraft {}
  }
}

// Another tab may delete a command that the form has, and a new one may get its id.
fn with_gaps(take draft: TaskDraft, was: Design, now: Design) -> TaskDraft {
  for edit row in draft.rows {
    if row.command is some(id) and not choice.is_kept(:command(id), was, now) { row.command = none }
  }

  draft
}
