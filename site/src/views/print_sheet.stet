// The mapping as it goes on paper.
import fields
import icons { Icon }
import extra/data_table { Column, Query, column }
import ../rules/controls { Control }
import ../rules/counts
import ../rules/design { CommandId, ModeId, Situation, the_map }
import ../rules/times { Setting }
import ../state/workspace
import ./finding_text
import ./keys { ControlIcon, Marks, TripWarning }
import ./task_table { TaskTable }
import ./wording

pub view PrintPreview() {
  <div class="row">
    <button class="primary" on.click={Window.print()}>
      <Icon name={icons.printer}/>"Print the mapping"
    </button>
    <span class="muted">
      "It has every mode, the press counts, the tasks and what's still flagged."
    </span>
  </div>
  <div class="paper light"><PrintSheet/></div>
}

pub view PrintSheet() {
  design = workspace.design

  <article class="printout">
    <h1>{design.name}</h1>
    <p class="legend">
      <span>
        "{design.modes.size.with_noun("mode", "modes")}, {design.commands.size.with_noun("command", "commands")}"
      </span>
      <span>
        <Icon name={icons.zap}/>" Urgent: should be within {wording.presses(design.urgent_limit)}"
      </span>
      <span><Icon name={icons.lock}/>" Locked while driving"</span>
      <span><Icon name={icons.route}/>" Changes the trip"</span>
    </p>
    for id, mode in design.modes {
      <section class="mode">
        <h2>{mode.name} <small class="exit"><WaysBack mode={id}/></small></h2>
        <div class="pad">
          for control in Control.all { <ControlBox mode={id} control={control}/> }
        </div>
      </section>
    }
    <h2 class="part">"Presses from the map"</h2>
    <Counts/>
    <h2 class="part">"Tasks"</h2>
    <p class="legend times">
      for setting in Setting.all {
        <span>"{setting.label}: {design.times.get(setting)} s"</span>
      }
    </p>
    if design.tasks.is_empty() {
      <p>"There are no tasks."</p>
    } else {
      <TaskTable cards={false}>
        view title(_, task) { <strong class="task-name">{task.name}</strong> }
      </TaskTable>
    }
    <h2 class="part">"Review"</h2>
    if workspace.findings.is_empty() { <p>"Nothing is flagged."</p> }
    for finding in workspace.findings key finding {
      <p class="noted">
        <strong>"{finding_text.title(design, finding)}. "</strong>
        {finding_text.detail(workspace.survey, finding)}
      </p>
    }
  </article>
}

view WaysBack(mode: ModeId) {
  if mode == the_map {
    "Every drive starts here"
  } else {
    "Back to the map: " <WayBack mode={mode} situation={:parked}/>
    ", " <WayBack mode={mode} situation={:driving}/>
  }
}

view WayBack(mode: ModeId, situation: Situation) {
  match counts.directions_to_mode(workspace.survey, the_map, mode, situation) {
    some(way) => {
      "{wording.presses(way.presses.size)} {situation.name}"
      if not way.warning.is_empty() {
        " " <strong>"({wording.warning(workspace.design, way.warning)})"</strong>
      }
    }
    none => "NO WAY {situation.name}"
  }
}

view ControlBox(mode: ModeId, control: Control) {
  design = workspace.design

  <div class="box box-{control.name}">
    <h3><ControlIcon control={control}/>" {control.label}"</h3>
    for input in control.inputs() {
      next = design.mode_after(mode, input, :parked)
      <p>
        <small>"{input.gesture.label} "</small>
        if design.command_on(mode, input) is some(command) {
          <span>
            "{command.name} "
            <Marks command={command}/>
            if next != mode {
              " " <small class="target">"→ {design.modes[next].name}"</small>
            }
          </span>
        } else {
          "–"
        }
      </p>
    }
  </div>
}

data Line { id: Int, name: Text, parked: Text, driving: Text }
pub Line is fields.Fields

const columns: List<Column> = [
  column("name", "Command", sortable: false),
  column("parked", "Parked", sortable: false, width: 80),
  column("driving", "Driving", sortable: false, width: 80),
  column("way", "Shortest way", cell_class: "wrap", has_data: false),
]

fn line_for(id: CommandId) -> Line {
  survey = workspace.survey
  Line {
    id: Int(id),
    name: survey.design.commands[id].name,
    parked: wording.count(counts.count(survey, id, the_map, :parked)),
    driving: wording.count(counts.count(survey, id, the_map, :driving)),
  }
}

view Counts() {
  live lines = workspace.design.commands.map((id, _) => line_for(id))
  live table = data_table.table(@lines, line => "{line.id}", columns, query: Query {
    page_size: max(@lines.size, 1),
  })

  <data_table.Table
    table={@table}
    class="press-counts"
    label="Presses from the map"
    empty="There are no commands."
    cards={false}
  >
    view cell(line, field) {
      if field != "way" {
        {@table.cell_text(line, field)}
      } else if counts.directions(workspace.survey, CommandId(line.id), the_map) is some(way) {
        {wording.way(way.presses)}
        if way.situation == :parked { " (parked only)" }
        <TripWarning commands={way.warning}/>
      }
    }
  </data_table.Table>
}
