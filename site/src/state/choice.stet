// A mode, a command or a task that the designer has picked. Its id isn't enough to know it by,
// since a new one may get a deleted one's id, and another design uses the same ids for other
// things.
import ../rules/design { CommandId, Design, ModeId, TaskId, the_map }
import ./workspace

pub type Subject = mode(ModeId) | command(CommandId) | task(TaskId)

// Remembers a T, such as a mode's id. `subject_of` says what in the design that stands for.
pub helper choice<T: Owned + Copy>(subject_of: fn(T) -> Subject) {
  var chosen: T? = none
  var name: Text? = none
  var last_seen = copy workspace.design
  var edits_seen = workspace.edit_count

  live subject = @chosen.map(subject_of)

  // It's none while what was picked isn't in the design.
  pub live current = if name_in(workspace.design, @subject) == @name { @chosen } else { none }

  pub fn choose(picked: T?) {
    @name = name_in(workspace.design, picked.map(subject_of))
    @chosen = if @name is none { none } else { picked }
    @last_seen = workspace.design
    @edits_seen = workspace.edit_count
  }

  task follow_the_design {
    restart on workspace.design

    if name_in(@last_seen, @subject) != @name {
      // It had gone. Undo may bring it back, but an edit can only add another of the same name.
      if workspace.edit_count != @edits_seen { choose(none) }
    } else if is_edit_of(@subject, @last_seen, workspace.design) {
      choose(@chosen)
    }

    @last_seen = workspace.design
    @edits_seen = workspace.edit_count
  }
}

// What had this id in `was` still has it in `now`.
pub fn is_kept(subject: Subject, was: Design, now: Design) -> Bool {
  subject == :mode(the_map)
    or name_in(now, subject) == name_in(was, subject)
    or is_edit_of(subject, was, now)
}

pub fn lost_modes(was: Design, now: Design) -> List<ModeId> {
  was.modes.keys().filter(id => not is_kept(:mode(id), was, now))
}

// Only the commands of these steps are looked at, since each may cost a copy of the design.
pub fn lost_commands(steps: [CommandId?], was: Design, now: Design) -> List<CommandId> {
  steps.filter_map(step => step).filter(id => not is_kept(:command(id), was, now))
}

pub fn name_in(design: Design, subject: Subject?) -> Text? {
  match try subject {
    :mode(id) => design.modes.get(id)?.name
    :command(id) => design.commands.get(id)?.name
    :task(id) => design.tasks.get(id)?.name
  }
}

// The designs differ only as the subject's form could make them, so a new name is a renaming.
fn is_edit_of(subject: Subject?, was: Design, now: Design) -> Bool {
  var edited = copy was
  match subject else return false {
    :mode(id) => {
      mode = now.modes.get(id) else return false
      edited.put_mode(id, mode.name, mode.parent, mode.picture)
    }
    :command(id) => edited.put_command(id, now.commands.get(id) else return false)
    :task(id) => edited.put_task(id, now.tasks.get(id) else return false)
  }

  edited == now
}
