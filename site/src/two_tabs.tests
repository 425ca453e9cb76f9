// Whatever is saved in one tab, another tab's work stays. Each job here is begun, then another tab
// does every other job, and then the first is finished.
import test_tabs { BrowserTab, css, open_tab }
import ./helpers { add_step, store_design, store_text, stored_design }
import ./rules/design { Command, Design, Task, TaskId, the_map }
import ./rules/small { back, mute, open_preview, preview, results, say_it, search, sound_design }

// `last` is the button that finishes the job.
table Job        | tab: Str       | last: Str {
  rename_command | "Press counts" | "Save"
  redirect       | "Press counts" | "Save"
  lock           | "Press counts" | "Save"
  make_urgent    | "Press counts" | "Save"
  mark_trip      | "Press counts" | "Save"
  add_command    | "Press counts" | "Save"
  delete_command | "Press counts" | "Delete"
  rename_mode    | "Assign"       | "Save"
  change_parent  | "Assign"       | "Save"
  change_picture | "Assign"       | "Save"
  add_mode       | "Assign"       | "Save"
  delete_mode    | "Assign"       | "Delete"
  empty_slot     | "Assign"       | "Empty this slot"
  empty_all      | "Assign"       | "Replace"
  raise_limit    | "Assign"       | "Raise the limit"
  rename_task    | "Tasks"        | "Save"
  change_start   | "Tasks"        | "Save"
  park_task      | "Tasks"        | "Save"
  change_step    | "Tasks"        | "Save"
  add_task       | "Tasks"        | "Save"
  delete_task    | "Tasks"        | "Delete"
  set_time       | "Tasks"        | "Hold"
}

const errand = TaskId(0)
const chore = TaskId(1)

// The errand has a step whose command is renamed, and one whose command is deleted.
fn first_design() -> Design {
  var design = sound_design()
  design.put_task(errand, Task { name: "Errand", steps: [say_it, open_preview, mute] })
  design.put_task(chore, Task { name: "Chore", start: preview, steps: [mute] })
  design
}

fn Job.begin(self, tab: BrowserTab) {
  tab.click(@tab)
  clicks: List<Text> = match self {
    :rename_command | :redirect => ["Edit Say it"]
    :lock => ["Edit Say it", "Lock it while driving"]
    :make_urgent => ["Edit Say it", "It's urgent"]
    :mark_trip => ["Edit Say it", "It changes the trip"]
    :add_command => ["Add command"]
    :delete_command => ["Edit Open preview"]
    :rename_mode | :change_parent | :change_picture => [mode_tab("Results"), "Edit this mode"]
    :add_mode => ["Add a mode", "Fill in the slots that most modes share"]
    :delete_mode => [mode_tab("Preview"), "Edit this mode"]
    :empty_slot => [mode_tab("Search"), "Back: Go back"]
    :empty_all => ["New", "These modes and commands, with empty slots"]
    :raise_limit | :set_time => []
    :rename_task | :change_start | :change_step => ["Edit task Errand"]
    :park_task => ["Edit task Errand", "Parked only"]
    :add_task => ["Add task"]
    :delete_task => ["Edit task Chore"]
  }

  for target in clicks { tab.click(target) }
  match self {
    :rename_command | :add_command | :rename_mode | :add_mode | :rename_task =>
      tab.type("Name", @name)
    :redirect => tab.type("On the screen, it", "Goes back")
    :change_parent => tab.type("Going back leads to", "Map")
    :change_picture => tab.type("Picture on the display", "tiles")
    :change_start => tab.type("Starting mode", "Search")
    :change_step => tab.type("Step 1", "Go back")
    :add_task => {
      tab.type("Name", @name)
      add_step(tab, "Mute")
    }
    :set_time => tab.type("Hold", "2.5")
    else => {}
  }
}

fn mode_tab(name: Str) -> Text { css("[role=tab]", text: name) }

// What the job is meant to change, and nothing more.
fn Job.apply(self, edit design: Design) {
  (command, mode) = (copy design.commands[say_it], copy design.modes[results])
  task = copy design.tasks[errand]
  match self {
    :rename_command => design.put_command(say_it, Command { ..command, name: @name })
    :redirect => design.put_command(say_it, Command { ..command, effect: :goes_back })
    :lock => design.put_command(say_it, Command { ..command, is_locked: true })
    :make_urgent => design.put_command(say_it, Command { ..command, is_urgent: true })
    :mark_trip => design.put_command(say_it, Command { ..command, changes_trip: true })
    :add_command => design.put_command(design.unused_command_id(), Command { name: @name })
    :delete_command => design.remove_command(open_preview)
    :rename_mode => design.put_mode(results, @name, mode.parent, mode.picture)
    :change_parent => design.put_mode(results, mode.name, the_map, mode.picture)
    :change_picture => design.put_mode(results, mode.name, mode.parent, :tiles)
    :add_mode => design.put_mode(design.unused_mode_id(), @name, the_map, :list)
    :delete_mode => design.remove_mode(preview)
    :empty_slot => design.assign(search, :back, none)
    :empty_all => design.empty_slots()
    :raise_limit => design.urgent_limit += 1
    :rename_task => design.put_task(errand, Task { ..task, name: @name })
    :change_start => design.put_task(errand, Task { ..task, start: search })
    :park_task => design.put_task(errand, Task { ..task, is_parked_only: true })
    :change_step => design.put_task(errand, Task { ..task, steps: [back, task.steps[1], mute] })
    :add_task => design.put_task(design.unused_task_id(), Task { name: @name, steps: [mute] })
    :delete_task => design.remove_task(chore)
    :set_time => design.times.hold = 2.5
  }
}

// The other tab also adds things of its own, so that both tabs want the next unused id.
fn after_all_but(job: Job) -> Design {
  var design = first_design()
  design.put_mode(design.unused_mode_id(), "Weather", the_map, :list)
  design.put_command(design.unused_command_id(), Command { name: "Honk" })
  design.assign(search, :hold_star, mute)
  design.put_task(design.unused_task_id(), Task { name: "Hush", steps: [mute] })
  design.urgent_limit = 5
  design.times.limit = 20.0
  for other in Job.all {
    if other != job and other != :empty_all { other.apply(edit design) }
  }

  design
}

test "a job keeps all that another tab saved after it was begun" with test_tabs {
  set_time_limit(240s)
  tab = open_tab("/")
  var harmful = List<Job>()
  for job in Job.all {
    store_design(tab, first_design())
    job.begin(tab)
    var wanted = after_all_but(job)
    store_design(tab, wanted)
    tab.press_in(job.last, "enter")
    job.apply(edit wanted)
    if stored_design(tab) != wanted { harmful.push(job) }
  }

  expect harmful == []
}

test "a tab that missed a save either keeps it all, or does nothing and says so" with test_tabs {
  set_time_limit(240s)
  tab = open_tab("/")
  var harmful = List<Job>()
  for job in Job.all {
    store_design(tab, first_design())
    job.begin(tab)
    theirs = after_all_but(job)
    store_design(tab, theirs, is_heard: false)
    tab.press_in(job.last, "enter")

    // What was typed is still there, so trying again is one press. A question is asked again,
    // and a time's field shows the newest time.
    if stored_design(tab) == theirs and tab.is_visible(missed_notice) {
      if job is :empty_all | :set_time { job.begin(tab) }
      tab.press_in(job.last, "enter")
    }

    var wanted = copy theirs
    job.apply(edit wanted)
    if stored_design(tab) != wanted { harmful.push(job) }
    tab.reload()
  }

  expect harmful == []
}

test "nor does it undo, redo or apply a fix that was meant for the old design" with test_tabs {
  tab = open_tab("/")
  var harmful = List<Text>()
  for button in ["Undo", "Redo", "Apply fix"] {
    store_text(tab, none)
    for target in ["Raise the limit", "Lower the limit", "Undo"] { tab.click(target) }
    store_design(tab, sound_design(), is_heard: false)
    tab.click(button)
    if stored_design(tab) != sound_design() or not tab.is_visible(missed_notice) {
      harmful.push(button)
    }

    tab.reload()
  }

  expect harmful == []
}

const missed_notice = "Another tab had changed the design, so that wasn't done. This is the newest."

// A tab that's frozen, or kept for the Back button, isn't told of the saves that it sleeps through.
fn miss_a_new_mode(tab: BrowserTab) {
  var design = stored_design(tab) else panic("nothing is saved yet")
  design.put_mode(design.unused_mode_id(), "Weather", the_map, :list)
  store_design(tab, design, is_heard: false)
}

fn has_mode(tab: BrowserTab, name: Str) -> Bool {
  stored_design(tab) is some(design) and design.modes.any((_, mode) => mode.name == name)
}

test "Undo in a tab that missed a save doesn't erase it" with test_tabs {
  tab = open_tab("/")
  tab.click("Apply fix")
  miss_a_new_mode(tab)
  tab.click("Undo")
  expect has_mode(tab, "Weather")
}

test "a new mode in a tab that missed a save doesn't replace the other tab's" with test_tabs {
  tab = open_tab("/")
  for target in ["Apply fix", "Add a mode"] { tab.click(target) }
  tab.type("Name", "Charging")
  miss_a_new_mode(tab)
  tab.click("Save")
  expect has_mode(tab, "Weather")
}
