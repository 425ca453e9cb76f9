// While a form is open, another tab may change what it's about from `was` to `now`. The form's
// draft takes those changes, except in the fields that were edited in it.
import ./design { Command, CommandId, Mode, ModeId, Task, the_map }

pub fn updated_command(draft: Command, was: Command, now: Command) -> Command {
  // If only one side has edits, the draft has just those.
  claim if now == was { result == draft }
  claim if draft == was { result == now }

  // A form never sets or lifts a lock that wasn't touched in it.
  claim if draft.is_locked == was.is_locked { result.is_locked == now.is_locked }

  Command {
    name: updated(draft.name, was.name, now.name),
    effect: updated(draft.effect, was.effect, now.effect),
    is_locked: updated(draft.is_locked, was.is_locked, now.is_locked),
    is_urgent: updated(draft.is_urgent, was.is_urgent, now.is_urgent),
    changes_trip: updated(draft.changes_trip, was.changes_trip, now.changes_trip),
  }
}

pub fn updated_mode(draft: Mode, was: Mode, now: Mode) -> Mode {
  Mode {
    ..now,
    name: updated(draft.name, was.name, now.name),
    parent: updated(draft.parent, was.parent, now.parent),
    picture: updated(draft.picture, was.picture, now.picture),
  }
}

// Steps may repeat, so each has an id, by which its row is known while it's moved.
pub data StepRow { id: Int, command: CommandId? }

// Unlike a task, it may have no steps yet.
pub data TaskDraft {
  name: Text = "",
  start: ModeId = the_map,
  is_parked_only: Bool = false,
  rows: List<StepRow> = [],
}

pub fn task_draft(task: Task) -> TaskDraft {
  rows = List.filled_by(task.steps.size, id => StepRow { id, command: task.steps[id] })
  TaskDraft { name: task.name, start: task.start, is_parked_only: task.is_parked_only, rows }
}

pub fn TaskDraft.steps(self) -> List<CommandId?> { @rows.map(row => row.command) }

pub fn TaskDraft.add_step(edit self, command: CommandId) {
  @rows.push(StepRow { id: (@rows.map(row => row.id).max() else 0) + 1, command })
}

// The steps count as one field.
pub fn updated_task(draft: TaskDraft, was: TaskDraft, now: TaskDraft) -> TaskDraft {
  TaskDraft {
    name: updated(draft.name, was.name, now.name),
    start: updated(draft.start, was.start, now.start),
    is_parked_only: updated(draft.is_parked_only, was.is_parked_only, now.is_parked_only),
    rows: if draft.steps() == was.steps() { now.rows } else { draft.rows },
  }
}

fn updated<T: Equal + Copy + Owned>(draft: T, was: T, now: T) -> T {
  if draft == was { now } else { draft }
}
