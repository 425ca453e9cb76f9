// The tab in which the wheel works as it would in the car.
import icons { Icon }
import widgets/menus
import widgets/shortcuts
import ../rules/controls { Input }
import ../rules/design { CommandId, the_map }
import ../rules/replay { Outcome }
import ../state/drive
import ../state/workspace
import ./cockpit { Cockpit }
import ./display { Display }
import ./hotkeys
import ./situation_switch { SituationSwitch }
import ./wording

pub view TestDrive() {
  live last = drive.steps.last()?.outcome

  <Toolbar/>
  <p class="verdict" role="status">{verdict()}</p>
  <Cockpit
    mode={drive.mode}
    situation={drive.situation}
    lit={drive.lit}
    on.use={drive.press(value)}
  >
    <Display mode={workspace.design.modes[drive.mode]} situation={drive.situation}>
      if @last is some(outcome) {
        <p class="caption" class.refused={outcome is not :ran(_)} key={drive.steps.size}>
          {describe(outcome)}
        </p>
      }
    </Display>
  </Cockpit>
  <Trail/>
}

view Toolbar() {
  <div class="row">
    <SituationSwitch situation={drive.situation} on.choose={drive.set_situation(value)}/>
    <select
      aria-label="Goal"
      on.keydown={pass_to_wheel(event)}
      value={drive.goal.map(id => "{Int(id)}") else ""}
      on.change={drive.set_goal(value.to_int().map(id => CommandId(id)))}
    >
      <option value="">"Pick a goal…"</option>
      for id, command in workspace.design.commands {
        <option value="{Int(id)}">{command.name}</option>
      }
    </select>
    <button disabled={shortest_way() is none} on.click={drive.demonstrate()}>
      <Icon name={icons.play}/>"Show me"
    </button>
    <button class="ghost end" on.click={drive.start_from(the_map)}>
      <Icon name={icons.rotate_ccw}/>"Start over"
    </button>
    <menus.Popover class="ghost wide-only" popup_label="Keys for the wheel">
      view label() { <Icon name={icons.keyboard}/> "Keys" }
      <shortcuts.Sheet commands={hotkeys.for_the_wheel()}/>
    </menus.Popover>
  </div>
}

// The list of goals keeps the focus after a pick, and would take the wheel's keys for a search.
fn pass_to_wheel(key: KeyEvent) {
  if key.in_text_field { hotkeys.hear(KeyEvent { ..key, in_text_field: false }) }
}

view Trail() {
  <ol class="trail" aria-label="Presses so far">
    for i, step in drive.steps key i {
      <li class.refused={step.outcome is not :ran(_)}>
        <strong>"{i + 1}. {step.input.label} "</strong>
        <span>{describe(step.outcome)}</span>
      </li>
    }
  </ol>
}

fn describe(outcome: Outcome) -> Text {
  match outcome {
    :ran(id) => workspace.design.commands[id].name
    :refused(id) => "{workspace.design.commands[id].name} is locked"
    :nothing => "Nothing happens"
  }
}

fn shortest_way() -> List<Input>? {
  workspace.survey.way_to_command(try drive.goal, drive.start, drive.situation)
}

fn verdict() -> Text {
  is_stuck = workspace.survey.way_to_mode(the_map, drive.mode, drive.situation) is none
  warning = "You're trapped: no presses lead back to the map while {drive.situation.name}."
  match drive.goal {
    some(goal) if is_stuck => "{progress(goal)} {warning}"
    some(goal) => progress(goal)
    none if is_stuck => warning
    none => "Press, hold or turn a control on the wheel. Pick a goal to race the shortest way."
  }
}

fn progress(goal: CommandId) -> Text {
  name = workspace.design.commands[goal].name
  start = workspace.design.modes[drive.start].name
  way = shortest_way()
    else return "There's no way to {name} from {start} while {drive.situation.name}."
  match drive.steps.find_where(step => step.outcome == :ran(goal)) {
    none => "{name} is {wording.presses(way.size)} from {start}. Can you find it?"
    some(index) if index + 1 == way.size =>
      "Reached {name} in {wording.presses(way.size)}. There's no shorter way."
    some(index) => "Reached {name} in {wording.presses(index + 1)}. It can be done in {way.size}: {wording.way(way)}."
  }
}
