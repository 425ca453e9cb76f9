// The tab in which whole tasks are timed.
import ./task_table { TaskTable }
import ./time_fields { TimeFields }

pub view Tasks() {
  <TaskTable cards>
    view title(_, task) { <strong class="task-name">{task.name}</strong> }
  </TaskTable>
  <TimeFields/>
}
