// The design that's open, which is saved in the browser, and all that follows from it.
import json
import storage
import extra/undo { History }
import widgets/toasts
import ../rules/design { Design, ModeId }
import ../rules/example { example_design }
import ../rules/review { review }
import ../rules/survey { Survey }
import ../rules/controls { Input }

const storage_key = "design"

var history = History<Design>.new()

// How many edits this tab has made, not counting Undo and Redo.
pub var edit_count = 0

// Undoing after another tab's change would erase that tab's work, so the history starts over.
live store = storage.slot(storage_key, example_design(), on.outside_change: @history.clear())

pub live survey = Survey(@store.value)
pub live design = @survey.design
pub live findings = review(@survey)
pub live is_unreadable = @store.is_unreadable
pub live can_undo = @history.can_undo()
pub live can_redo = @history.can_redo()

// Calls `on.change` with the design as it was, whenever that changes, and before its owner is drawn
// with the new one. It also does so once at the start, when nothing has changed.
pub helper watch_design(on.change: Design) {
  var last_seen = copy @design

  task follow_the_design {
    restart on @design

    on.change(@last_seen)
    @last_seen = @design
  }
}

// The saved text that couldn't be read. If another tab has saved since, and this one missed that,
// the slot has moved it aside.
pub fn unreadable_text() -> Text? {
  if Storage.get(:local, storage_key) is some(text) and json.try_decode<Design>(text) is none {
    return text
  }

  Storage.get(:local, "{storage_key}.unread")
}

pub fn is_trap(mode: ModeId) -> Bool {
  @findings.has(:trap(mode)) or @findings.has(:driving_trap(mode))
}

pub fn is_inconsistent(mode: ModeId, input: Input) -> Bool {
  @findings.has(:odd(mode, input)) or @findings.has(:moved(mode, input))
}

// Makes a change as one step that can be undone. Returns false if `save` refused it.
pub fn change(make_change: pure fn(edit Design)) -> ignorable Bool {
  before = copy @store.value
  var after = copy before
  make_change(edit after)
  if not save(after) { return false }
  if after != before {
    @history.record(before)
    @edit_count += 1
  }

  true
}

pub fn step_back() {
  var restored = copy @store.value
  if @history.undo(edit restored) { save(restored) }
}

pub fn step_forward() {
  var restored = copy @store.value
  if @history.redo(edit restored) { save(restored) }
}

// Every write goes through here. A tab that was frozen may have missed another's save, and what it
// worked out from the old design would erase that. So it takes the newest design instead.
fn save(next: Design) -> ignorable Bool {
  shown = copy @store.value
  was_newest = @store.change(saved => {
    if saved != shown { return false }
    saved = copy next
    true
  })

  if not was_newest {
    toasts.show(
      "Another tab had changed the design, so that wasn't done. This is the newest.",
      kind: :warning,
    )
  }

  was_newest
}
