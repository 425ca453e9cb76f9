// The tab in which the wheel works as it would in the car.
import icons { Icon }
import widgets/menus
import widgets/shortcuts
import ../rules/design { CommandId, TaskId, the_map }
import ../rules/replay { Outcome }
import ../state/drive { Goal }
import ../state/workspace
import ./cockpit { Cockpit }
import ./display { Display }
import ./hotkeys
import ./situation_switch { SituationSwitch }
import ./wording

pub view TestDrive() {
  live last = drive.trail.last()?.outcome

  <Toolbar/>
  <p class="verdict" role="status">{verdict()}</p>
  <Cockpit
    mode={drive.mode}
    situation={drive.situation}
    lit={drive.lit}
    on.use={drive.press(value)}
  >
    <Display mode={workspace.design.modes[drive.mode]} situation={drive.situation}>
      if @last is some(outcome) {
        <p class="caption" class.refused={outcome is not :ran(_)} key={drive.trail.size}>
          {describe(outcome)}
        </p>
      }
    </Display>
  </Cockpit>
  <Trail/>
}

view Toolbar() {
  <div class="row">
    <SituationSwitch situation={drive.situation} on.choose={drive.set_situation(value)}/>
    <select
      aria-label="Goal"
      on.keydown={pass_to_wheel(event)}
      value={drive.goal.map(option_for) else ""}
      on.change={drive.set_goal(goal_for(value))}
    >
      <option value="">"Pick a goal…"</option>
      if not workspace.design.tasks.is_empty() {
        <optgroup label="Whole tasks">
          for id, task in workspace.design.tasks {
            <option value={option_for(:task(id))}>{task.name}</option>
          }
        </optgroup>
      }
      <optgroup label="Commands">
        for id, command in workspace.design.commands {
          <option value={option_for(:command(id))}>{command.name}</option>
        }
      </optgroup>
    </select>
    <button disabled={drive.best_way() is none} on.click={drive.demonstrate()}>
      <Icon name={icons.play}/>"Show me"
    </button>
    <button class="ghost end" on.click={drive.start_over()}>
      <Icon name={icons.rotate_ccw}/>"Start over"
    </button>
    <menus.Popover class="ghost wide-only" popup_label="Keys for the wheel">
      view label() { <Icon name={icons.keyboard}/> "Keys" }
      <shortcuts.Sheet commands={hotkeys.for_the_wheel()}/>
    </menus.Popover>
  </div>
}

// A goal's value in the list of goals.
fn option_for(goal: Goal) -> Text {
  match goal {
    :command(id) => "command-{Int(id)}"
    :task(id) => "task-{Int(id)}"
  }
}

fn goal_for(option: Str) -> Goal? {
  design = workspace.design
  goals =
    design.tasks.map((id, _) => Goal.task(id)) + design.commands.map((id, _) => Goal.command(id))
  goals.first_where(goal => option_for(goal) == option)
}

// The list of goals keeps the focus after a pick, and would take the wheel's keys for a search.
fn pass_to_wheel(key: KeyEvent) {
  if key.in_text_field { hotkeys.hear(KeyEvent { ..key, in_text_field: false }) }
}

view Trail() {
  <ol class="trail" aria-label="Presses so far">
    for i, press in drive.trail key i {
      <li class.refused={press.outcome is not :ran(_)}>
        <strong>"{i + 1}. {press.input.label} "</strong>
        <span>{describe(press.outcome)}</span>
      </li>
    }
  </ol>
}

fn describe(outcome: Outcome) -> Text {
  match outcome {
    :ran(id) => workspace.design.commands[id].name
    :refused(id) => "{workspace.design.commands[id].name} is locked"
    :nothing => "Nothing happens"
  }
}

fn verdict() -> Text {
  is_stuck = workspace.survey.way_to_mode(the_map, drive.mode, drive.situation) is none
  warning = "You're trapped: no presses lead back to the map while {drive.situation.name}."
  match drive.goal.map(progress) {
    some(text) if is_stuck => "{text} {warning}"
    some(text) => text
    none if is_stuck => warning
    none => "Press, hold or turn a control on the wheel. Pick a goal to race the shortest way."
  }
}

fn progress(goal: Goal) -> Text {
  match goal {
    :command(id) => command_progress(id)
    :task(id) => task_progress(id)
  }
}

fn command_progress(id: CommandId) -> Text {
  name = workspace.design.commands[id].name
  start = workspace.design.modes[drive.start].name
  way = drive.best_way()
    else return "There's no way to {name} from {start} while {drive.situation.name}."
  match drive.trail.find_where(press => press.outcome == :ran(id)) {
    none => "{name} is {wording.presses(way.size)} from {start}. Can you find it?"
    some(index) if index + 1 == way.size =>
      "Reached {name} in {wording.presses(way.size)}. There's no shorter way."
    some(index) => "Reached {name} in {wording.presses(index + 1)}. It can be done in {way.size}: {wording.way(way)}."
  }
}

fn task_progress(id: TaskId) -> Text {
  design = workspace.design
  task = design.tasks[id]
  so_far = drive.attempt_at(id)
  time = wording.seconds(so_far.time)
  quickest = workspace.survey.timing(id, drive.situation)
  match so_far.standing {
    :due(index) => {
      status = "Time so far: {time}. Due now: {wording.numbered_step(design, task, index)}."
      match quickest {
        :way(_) => status
        :stuck(_) => "{status} There's no way through {task.name} while {drive.situation.name}."
      }
    }
    :failed(command) =>
      "The attempt failed: “{design.commands[command].name}” changed the trip out of turn."
    :finished => {
      :way(way) = quickest else panic("the attempt is a way through")
      if way.time == so_far.time { return "{task.name} took {time}. There's no quicker way." }
      "{task.name} took {time}. It can be done in {wording.seconds(way.time)}: {wording.way(way.presses)}."
    }
  }
}
