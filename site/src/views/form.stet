// What the forms of a command, a mode and a task have in common. Each adds its own fields, and says
// how its draft is saved.
import unicode
import widgets/dialog { Dialog }
import widgets/toasts
import ../rules/design { Design, the_map }
import ../rules/names
import ../state/choice { Subject }
import ../state/place
import ../state/workspace

pub table Kind | label: Str | longest_name: Int? {
  command      | "Command"  | 40
  mode         | "Mode"     | 40
  task         | "Task"     | none
}

// `subject` is none for a new one. `children` has the fields below the name, and `fields_problem`
// says what's wrong with them. `on.save` gets the trimmed name, and only if nothing is wrong.
pub view Form(
  kind: Kind,
  subject: Subject?,
  edit name: Text,
  fields_problem: Text? = none,
  children: view(),
  on.save: Text,
) {
  var has_tried = false

  live stored_name = choice.name_in(workspace.design, subject) else ""
  live taken = names_of_others(workspace.design, kind, subject)
  live name_problem = problem_with(@name, @taken)

  fn save() {
    @has_tried = true
    if @name_problem is none and fields_problem is none { on.save(unicode.trim(@name)) }
  }

  fn delete(target: Subject) {
    notice = deletion_notice(target, @stored_name)
    if not workspace.change(it => remove(edit it, target)) { return }
    toasts.show(notice)
    place.close_editor()
  }

  <Dialog aria-label={kind.label} on.close={place.close_editor()}>
    <h2>
      if subject is none { "New {kind.name}" } else { "Edit {kind.name}" }
    </h2>
    <form on.submit={save()}>
      <RenameNotice name={@stored_name}/>
      <label>
        "Name"
        <input
          autofocus
          maxlength={kind.longest_name}
          aria-invalid={@has_tried and @name_problem is not none}
          value={edit @name}
        />
      </label>
      if @has_tried { <Problem text={@name_problem}/> }
      children()
      if @has_tried { <Problem text={fields_problem}/> }
      <footer>
        if subject is some(known) and known != :mode(the_map) {
          <button type="button" class="danger" on.click={delete(known)}>"Delete"</button>
        }
        <button type="button" on.click={place.close_editor()}>"Cancel"</button>
        <button class="primary">"Save"</button>
      </footer>
    </form>
  </Dialog>
}

view Problem(text: Text?) {
  if text is some(problem) { <small class="danger" role="alert">{problem}</small> }
}

// `name` is the saved name of what a form is about. If another tab opens a different design, the
// same id may stand for something else altogether.
view RenameNotice(name: Text) {
  var first_name = copy name

  if name != @first_name {
    <p class="alert warning" role="alert">
      "Another tab has changed “{@first_name}” to “{name}”, which is what this form now edits."
    </p>
  }
}

// A name has to differ only from those of its own kind.
fn names_of_others(design: Design, kind: Kind, subject: Subject?) -> List<Text> {
  all = match kind {
    :command => design.commands.map((id, _) => Subject.command(id))
    :mode => design.modes.map((id, _) => Subject.mode(id))
    :task => design.tasks.map((id, _) => Subject.task(id))
  }

  all.filter(other => subject != other).filter_map(other => choice.name_in(design, other))
}

fn problem_with(name: Str, taken: [Text]) -> Text? {
  match try names.problem(name, Set.of(taken.map(other => unicode.name_key(other)))) {
    :blank => "Give it a name."
    :taken => "That name is taken."
  }
}

fn remove(edit design: Design, subject: Subject) {
  match subject {
    :command(id) => design.remove_command(id)
    :mode(id) => design.remove_mode(id)
    :task(id) => design.remove_task(id)
  }
}

fn deletion_notice(subject: Subject, name: Str) -> Text {
  match subject {
    :command(_) => "Deleted {name}, and emptied its slots."
    :mode(_) => "Deleted {name}. Commands that opened it now stay put."
    :task(_) => "Deleted {name}."
  }
}
