// The tab that lists every command with its press counts.
import fields
import icons { Icon }
import extra/data_table { Column, column }
import ../rules/counts { Count }
import ../rules/design { CommandId, ModeId, Situation }
import ../state/drive
import ../state/place
import ../state/workspace
import ./keys { Marks, TripWarning, Way }
import ./mode_select { ModeSelect }
import ./wording

// The counts are ranks, which the table sorts by. The cells draw the counts themselves.
data Line { id: Int, name: Text, parked: Int, driving: Int, worst: Int }
pub Line is fields.Fields

fn lines(from: ModeId) -> List<Line> {
  workspace.design.commands.map((id, command) => Line {
    id: Int(id),
    name: command.name,
    parked: counts.count(workspace.survey, id, from, :parked).rank(),
    driving: counts.count(workspace.survey, id, from, :driving).rank(),
    worst: counts.worst_count(workspace.survey, id).rank(),
  })
}

const columns: List<Column> = [
  column("name", "Command"),
  column("parked", "Parked", width: 100, searchable: false),
  column("driving", "Driving", width: 100, searchable: false),
  column("worst", "Worst case", width: 160, searchable: false),
  column("way", "Shortest way", width: 330, has_data: false),
  data_table.actions_column("Try"),
]

pub view PressCounts() {
  live from = place.origin
  live table = data_table.table(lines(@from), line => "{line.id}", columns, is_paged: false)

  <div class="row">
    <data_table.Search table={@table}/>
    <label class="from">
      "Count from" <ModeSelect mode={@from} on.choose={place.count_from(value)}/>
    </label>
    <button class="end" on.click={place.open_editor(:new_command)}>
      <Icon name={icons.plus}/>"Add command"
    </button>
  </div>
  <div class="spreads">
    for situation in Situation.all { <Spread from={@from} situation={situation}/> }
  </div>
  <data_table.Table
    table={@table}
    class="counts"
    label="Press counts"
    empty="There are no commands yet."
  >
    view cell(line, field) {
      <Cell id={CommandId(line.id)} from={@from} field={field}/>
    }
  </data_table.Table>
  <small class="muted">
    "The worst case is while driving, from the farthest mode that can be opened and isn't a trap."
  </small>
}

view Cell(id: CommandId, from: ModeId, field: Str) {
  command = workspace.design.commands.get(id) else return

  match field {
    "name" => <span class="command">
      <button
        class="link"
        aria-label="Edit {command.name}"
        on.click={place.open_editor(:command(id))}
      >
        {command.name}
      </button>
      <Marks command={command}/>
    </span>
    "actions" => <button
      class="ghost icon small"
      aria-label="Show {command.name} on the wheel"
      data-tip="Show on the wheel"
      on.click={show_on_wheel(id, from)}
    >
      <Icon name={icons.play}/>
    </button>
    "parked" => <Figure count={counts.count(workspace.survey, id, from, :parked)}/>
    "driving" => <Figure count={counts.count(workspace.survey, id, from, :driving)}/>
    "worst" => {
      if workspace.findings.has(:buried(id)) { <span class="badge danger buried">"Buried"</span> }
      <Figure count={counts.worst_count(workspace.survey, id)}/>
    }
    else => if counts.directions(workspace.survey, id, from) is some(way) {
      <Way presses={way.presses}/>
      if way.situation == :parked { <small class="muted">" parked only"</small> }
      <TripWarning commands={way.warning}/>
    }
  }
}

fn show_on_wheel(command: CommandId, from: ModeId) {
  drive.set_situation(counts.directions(workspace.survey, command, from)?.situation else :parked)
  drive.set_goal(:command(command))
  drive.start_from(from)
  drive.demonstrate()
  place.show_tab(:drive)
}

fn shade(count: Count) -> Literal {
  match count {
    :presses(1) => "depth-1"
    :presses(2) => "depth-2"
    :presses(3) => "depth-3"
    :presses(_) => "depth-more"
    :locked => "depth-locked"
    :no_way => "depth-none"
  }
}

view Figure(count: Count) {
  <span class="figure {shade(count)}">{wording.count(count)}</span>
}

// A bar that shows how many commands take each number of presses.
view Spread(from: ModeId, situation: Situation) {
  <span class="muted">{situation.label}</span>
  <div class="spread spread-{situation.name}">
    for count, commands in counts.spread(workspace.survey, from, situation) {
      label = if count is :presses(presses) {
        wording.presses(presses)
      } else {
        wording.count(count)
      }
      <span
        class={shade(count)}
        style.flex-grow={commands}
        data-tip={commands.with_noun("command", "commands")}
      >
        "{label}: " <strong>"{commands}"</strong>
      </span>
    }
  </div>
}
