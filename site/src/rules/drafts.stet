// While a form is open, another tab may change what it's about from `was` to `now`. The form's
// draft takes those changes, except in the fields that were edited in it. `lost` has the modes that
// the other tab deleted or replaced, and `lost_steps` has such commands.
import ./design { Command, CommandId, Effect, Mode, ModeId, Task, the_map }

pub fn updated_command(draft: Command, was: Command, now: Command, lost: [ModeId]) -> Command {
  // If only one side has edits, the draft has just those, unless it opens a lost mode.
  claim if now == was and not (draft.effect is :opens(mode) and lost.has(mode)) { result == draft }
  claim if draft == was { result == now }

  // A form never sets or lifts a lock that wasn't touched in it.
  claim if draft.is_locked == was.is_locked { result.is_locked == now.is_locked }

  // A mode that was chosen in the form never passes to another.
  claim if draft.effect != was.effect and result.effect is :opens(mode) {
    draft.effect == :opens(mode) and not lost.has(mode)
  }

  Command {
    name: updated(draft.name, was.name, now.name),
    effect: updated_effect(draft.effect, was.effect, now.effect, lost),
    is_locked: updated(draft.is_locked, was.is_locked, now.is_locked),
    is_urgent: updated(draft.is_urgent, was.is_urgent, now.is_urgent),
    changes_trip: updated(draft.changes_trip, was.changes_trip, now.changes_trip),
  }
}

pub fn updated_mode(draft: Mode, was: Mode, now: Mode, lost: [ModeId]) -> Mode {
  claim if draft.parent != was.parent { is_own_or_map(result.parent, draft.parent, lost) }

  Mode {
    ..now,
    name: updated(draft.name, was.name, now.name),
    parent: updated_mode_field(draft.parent, was.parent, now.parent, lost),
    picture: updated(draft.picture, was.picture, now.picture),
  }
}

// Steps may repeat, so each has an id, by which its row is known while it's moved.
pub data StepRow { id: Int, command: CommandId? }

// Unlike a task, it may have no steps yet.
pub data TaskDraft {
  name: Text = "",
  start: ModeId = the_map,
  is_parked_only: Bool = false,
  rows: List<StepRow> = [],
}

pub fn task_draft(task: Task) -> TaskDraft {
  rows = List.filled_by(task.steps.size, id => StepRow { id, command: task.steps[id] })
  TaskDraft { name: task.name, start: task.start, is_parked_only: task.is_parked_only, rows }
}

pub fn TaskDraft.steps(self) -> List<CommandId?> { @rows.map(row => row.command) }

pub fn TaskDraft.add_step(edit self, command: CommandId) {
  @rows.push(StepRow { id: (@rows.map(row => row.id).max() else 0) + 1, command })
}

pub fn updated_task(
  draft: TaskDraft,
  was: TaskDraft,
  now: TaskDraft,
  lost: [ModeId],
  lost_steps: [CommandId],
) -> TaskDraft {
  claim if draft.start != was.start { is_own_or_map(result.start, draft.start, lost) }

  TaskDraft {
    name: updated(draft.name, was.name, now.name),
    start: updated_mode_field(draft.start, was.start, now.start, lost),
    is_parked_only: updated(draft.is_parked_only, was.is_parked_only, now.is_parked_only),
    rows: updated_steps(draft, was, now, lost_steps),
  }
}

// The field still has the mode that was chosen in it, or has the map if that one's lost.
spec fn is_own_or_map(field: ModeId, chosen: ModeId, lost: [ModeId]) -> Bool {
  field == if lost.has(chosen) { the_map } else { chosen }
}

fn updated<T: Equal + Copy + Owned>(draft: T, was: T, now: T) -> T {
  if draft == was { now } else { draft }
}

// A form lets go of whatever is lost, since its id may now be something else's. The three kinds of
// field below each have their own thing to put in its place: the map, staying put, or a gap.
fn unless_lost<Id: Equal + Copy + Owned>(id: Id, lost: [Id]) -> Id? {
  if lost.has(id) { none } else { id }
}

fn updated_mode_field(draft: ModeId, was: ModeId, now: ModeId, lost: [ModeId]) -> ModeId {
  if draft == was { return now }
  unless_lost(draft, lost) else the_map
}

fn updated_effect(draft: Effect, was: Effect, now: Effect, lost: [ModeId]) -> Effect {
  if draft == was { return now }
  :opens(mode) = draft else return draft
  :opens(unless_lost(mode, lost) else return :stays)
}

// The steps count as one field. Swapping one lost command for another is no edit, since both are
// gaps now.
fn updated_steps(
  draft: TaskDraft,
  was: TaskDraft,
  now: TaskDraft,
  lost: [CommandId],
) -> List<StepRow> {
  edited = with_gaps(draft, lost)
  if edited.steps() == with_gaps(was, lost).steps() { now.rows } else { edited.rows }
}

fn with_gaps(take draft: TaskDraft, lost: [CommandId]) -> TaskDraft {
  for edit row in draft.rows {
    if row.command is some(id) { row.command = unless_lost(id, lost) }
  }

  draft
}
