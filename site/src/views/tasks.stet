// The tab in which whole tasks are timed.
import icons { Icon }
import ../state/place
import ./task_table { TaskTable }
import ./time_fields { TimeFields }

pub view Tasks() {
  <div class="row">
    <span class="muted">"The quickest way through each whole task."</span>
    <button class="end" on.click={place.open_editor(:new_task)}>
      <Icon name={icons.plus}/>"Add task"
    </button>
  </div>
  <TaskTable cards>
    view title(id, task) {
      <button
        class="link task-name"
        aria-label="Edit task {task.name}"
        on.click={place.open_editor(:task(id))}
      >
        {task.name}
      </button>
    }
  </TaskTable>
  <TimeFields/>
}
