import ./small { back, finish, mute, preview, results, say_it, search }

fn draft_of(steps: List<CommandId?>, start: ModeId = the_map) -> TaskDraft {
  task_draft(Task { name: "Errand", start, steps })
}

test "a lost command leaves a gap in steps that were edited, and others become the other tab's" {
  (was, now) = (draft_of([mute, back]), draft_of([finish]))
  lost = [back, say_it]
  expect updated_task(draft_of([back, mute]), was, now, [], lost).steps() == [none, mute]
  expect updated_task(was, was, now, [], lost).steps() == [finish]
  expect updated_task(draft_of([mute, say_it]), was, now, [], lost).steps() == [finish]
}

test "a lost mode gives way to the map if it was chosen in the form, even if the map was saved" {
  (was, now) = (draft_of([mute]), draft_of([mute], start: preview))
  expect updated_task(draft_of([mute], start: search), was, now, [search], []).start == the_map
  expect updated_task(draft_of([mute], start: results), was, now, [search], []).start == results
  expect updated_task(was, was, now, [search], []).start == preview
}
