// The dialog in which a task is added, changed or deleted.
import ../rules/design { Design, Steps, Task, TaskId }
import ../rules/drafts { TaskDraft }
import ../state/choice { Subject }
import ../state/place
import ../state/workspace
import ./form { Form }
import ./mode_select { ModeSelect }
import ./step_list { StepList }

// `id` is none for a new task.
pub view TaskEditor(id: TaskId?) {
  live stored = stored_in(workspace.design, id)
  var draft = copy @stored
  live watcher = workspace.watch_design(on.change: follow_other_tab(value))

  fn follow_other_tab(was: Design) {
    earlier = stored_in(was, id)
    lost = choice.lost_modes(was, workspace.design)
    lost_steps = choice.lost_commands(@draft.steps() + earlier.steps(), was, workspace.design)
    @draft = drafts.updated_task(@draft, earlier, @stored, lost, lost_steps)
  }

  fn save(name: Text) {
    target = id
    task = Task {
      name,
      start: @draft.start,
      is_parked_only: @draft.is_parked_only,
      steps: Steps.of(@draft.steps()) else return,
    }

    is_saved = workspace.change(it => it.put_task(target else it.unused_task_id(), task))
    if is_saved { place.close_editor() }
  }

  <Form
    kind={:task}
    subject={id.map(it => Subject.task(it))}
    name={edit @draft.name}
    fields_problem={if @draft.rows.is_empty() { "Give it at least one step." } else { none }}
    on.save={save(value)}
  >
    <label>
      "Starting mode" <ModeSelect mode={@draft.start} on.choose={@draft.start = value}/>
    </label>
    <label>
      <input type="checkbox" role="switch" checked={edit @draft.is_parked_only}/>"Parked only"
    </label>
    <StepList draft={edit @draft}/>
  </Form>
}

fn stored_in(design: Design, id: TaskId?) -> TaskDraft {
  if id is some(known) and design.tasks.get(known) is some(task) {
    drafts.task_draft(task)
  } else {
    TaskDraft {}
  }
}
