// Each task with its quickest ways, for the Tasks tab and the printed sheet.
import fields
import extra/data_table { Column, Query, column }
import ../rules/design { Situation, Task, TaskId }
import ../state/workspace
import ./keys { Way }
import ./wording

data Line { id: Int, name: Text }
pub Line is fields.Fields

const columns: List<Column> = [
  column("name", "Task", sortable: false, cell_class: "wrap"),
  column("parked", "Parked", cell_class: "wrap", has_data: false),
  column("driving", "Driving", cell_class: "wrap", has_data: false),
]

// `title` draws a task's name.
pub view TaskTable(cards: Bool, title: view(TaskId, Task)) {
  live lines = workspace.design.tasks.map((id, task) => Line { id: Int(id), name: task.name })
  live table = data_table.table(@lines, line => "{line.id}", columns, query: Query {
    page_size: max(@lines.size, 1),
  })

  <data_table.Table
    table={@table}
    class="task-table"
    label="Quickest ways"
    empty="There are no tasks."
    cards={cards}
  >
    view cell(line, field) {
      id = TaskId(line.id)
      task = workspace.design.tasks.get(id) else return
      match Situation.from_name(field) {
        some(situation) => <Quickest id={id} situation={situation}/>
        none => <div class="entry">
          title(id, task)
          <Outline task={task}/>
        </div>
      }
    }
  </data_table.Table>
}

view Outline(task: Task) {
  design = workspace.design
  steps = task.steps.map(step => wording.step(design, step)).join(", ")

  <small class="outline muted">
    "From {design.modes[task.start].name}"
    if task.is_parked_only { ", parked only" }
    ": {steps}"
  </small>
}

view Quickest(id: TaskId, situation: Situation) {
  <div class="entry quickest">
    match workspace.survey.timing(id, situation) {
      :way(way) => {
        <strong>"{wording.time_and_presses(way)} "</strong>
        <Way presses={way.presses}/>
      }
      :stuck(_) => <strong>"No way"</strong>
    }
  </div>
}
