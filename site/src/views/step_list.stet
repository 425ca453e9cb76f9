// The part of a task's form in which its steps are added, changed, reordered and removed.
import icons { Icon }
import extra/sortable
import ../rules/design { CommandId, most_steps }
import ../rules/drafts { StepRow, TaskDraft }
import ../state/workspace
import ./command_search { CommandSearch }
import ./lifted_step { KeepLiftedStep }
import ./wording

pub view StepList(edit draft: TaskDraft) {
  fn set_command(id: Int, command: CommandId?) {
    if edit @draft.rows.first_where(row => row.id == id) is some(row) { row.command = command }
  }

  fn move_step(move: sortable.Move<Int>) { move.apply(edit @draft.rows, row => row.id) }

  live lists = [copy @draft.rows]
  live board = sortable.board(@lists, row => row.id, name_of, on.move: move_step(value))

  <KeepLiftedStep
    class="steps"
    role="group"
    aria-label="Steps"
    tabindex="-1"
    steps={@board}
    on.keep={move_step(value)}
  >
    <span>"Steps"</span>
    <MoveHint is_lifted={@board.planned is not none} is_dragged={@board.is_pressed}/>
    <sortable.Column board={@board} index={0} label="Steps in order" by_handle_only>
      view row(step) {
        at = @draft.rows.find_where(row => row.id == step.id) else return
        <StepFields
          number={at + 1}
          command={step.command}
          on.choose={set_command(step.id, value)}
          on.remove={@draft.rows.retain(row => row.id != step.id)}
        />
      }
    </sortable.Column>
    if @draft.rows.size < most_steps {
      <StepAdder on.add={@draft.add_step(value)}/>
    } else {
      <small class="muted">"A task has at most {most_steps} steps."</small>
    }
  </KeepLiftedStep>
}

fn name_of(row: StepRow) -> Text { wording.step(workspace.design, row.command) }

// The hints share one place, so that nothing shifts under the pointer when they change.
view MoveHint(is_lifted: Bool, is_dragged: Bool) {
  <small class="move-hint" class.lifted={is_lifted}>
    <span class="muted" class.shown={not is_lifted}>
      "To move a step, drag its handle, or press Enter there and use the arrow keys."
    </span>
    <span class.shown={is_lifted and is_dragged}>
      "Let go to put the step down. Escape cancels."
    </span>
    <span class.shown={is_lifted and not is_dragged}>
      "Press Enter, or tap its new place, to put the step down. Escape cancels."
    </span>
  </small>
}

view StepFields(number: Int, command: CommandId?, on.choose: CommandId?, on.remove) {
  <span class="step">
    <span class="muted number">"{number}"</span>
    <select
      aria-label="Step {number}"
      aria-invalid={command is none}
      value={command.map(id => "{Int(id)}") else ""}
      on.change={on.choose(value.to_int().map(id => CommandId(id)))}
    >
      if command is none { <option value="">"Gap: its command was deleted"</option> }
      for id, choice in workspace.design.commands {
        <option value="{Int(id)}">{choice.name}</option>
      }
    </select>
    <button
      type="button"
      class="ghost icon small"
      aria-label="Remove step {number}"
      on.click={on.remove()}
    >
      <Icon name={icons.x}/>
    </button>
  </span>
}

view StepAdder(on.add: CommandId) {
  var query = ""

  fn add(command: CommandId) {
    @query = ""
    on.add(command)
  }

  // Enter here only ever picks. It would otherwise save the form, without what was typed.
  <CommandSearch
    aria-label="Add a step"
    placeholder="Add a step: find a command"
    mode={:auto_highlight}
    query={edit @query}
    commands={workspace.design.commands.keys()}
    on.pick={add(value)}
    on.keydown.enter={event.prevent_default()}
  />
}
