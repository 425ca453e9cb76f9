// A sortable list cancels a lifted row's move at Tab, or at a click outside the list. A task's form
// has to keep a step where it's shown, unless Escape takes it back.
import browser
import extra/sortable { Move, board }
import ../rules/drafts { StepRow }

// Goes round the list that `steps` draws, and sends `on.keep` the move that would be lost.
pub view KeepLiftedStep(steps: board<StepRow, Int>, children: view(), on.keep: Move<Int>, ...div) {
  // The move of a step that's lifted, and that no pointer is dragging.
  live unfinished = if steps.is_pressed { none } else { steps.planned }

  fn keep() {
    if @unfinished is some(move) { on.keep(move) }
  }

  // A click on the handle is a real drop, so a screen reader isn't told that the move was canceled.
  action put_down() {
    skip if running

    if document.active_element?.as<HTMLElement>() is some(handle) { await handle.click() }
  }

  // These listen on the window, since the list would cancel before a handler in the markup heard.
  task get_ahead_of_the_list {
    window.on_keydown(
      key => if key.key == "Tab" and @unfinished is not none { put_down() },
      capture: true,
    )

    // Most clicks move the focus first, which the handler below hears. But one that's made by
    // software, such as a screen reader, may leave the focus on the handle.
    window.on_click(_ => keep(), capture: true)
    await until false
  }

  // The focus can also leave with neither a click nor Tab, and the form should then hold what it
  // shows.
  <div on.focusout={keep()} ...>children()</div>
}
