// While a form is open, another tab may change what it's about from `was` to `now`. The form's
// draft takes those changes, except in the fields that were edited in it.
import ./design { Command, Mode }

pub fn updated_command(draft: Command, was: Command, now: Command) -> Command {
  // If only one side has edits, the draft has just those.
  claim if now == was { result == draft }
  claim if draft == was { result == now }

  // A form never sets or lifts a lock that wasn't touched in it.
  claim if draft.is_locked == was.is_locked { result.is_locked == now.is_locked }

  Command {
    name: updated(draft.name, was.name, now.name),
    effect: updated(draft.effect, was.effect, now.effect),
    is_locked: updated(draft.is_locked, was.is_locked, now.is_locked),
    is_urgent: updated(draft.is_urgent, was.is_urgent, now.is_urgent),
    changes_trip: updated(draft.changes_trip, was.changes_trip, now.changes_trip),
  }
}

pub fn updated_mode(draft: Mode, was: Mode, now: Mode) -> Mode {
  Mode {
    ..now,
    name: updated(draft.name, was.name, now.name),
    parent: updated(draft.parent, was.parent, now.parent),
    picture: updated(draft.picture, was.picture, now.picture),
  }
}

fn updated<T: Equal + Copy + Owned>(draft: T, was: T, now: T) -> T {
  if draft == was { now } else { draft }
}
