import random
import test_tabs { BrowserTab, css, open_tab }
import ../helpers {
  add_step, charger_way, delete_command, move_step_up, open_tasks, store_design, task_outlines,
  task_ways, tolls_way,
}
import ../rules/design { Command, CommandId, ModeId, the_map }
import ../rules/example { example_design }

with test_tabs

test "a new task is timed as a whole, so a second step can move where the first is done" {
  set_time_limit(120s)
  tab = open_tasks()
  tab.click("Add task")
  tab.type("Name", "Keep a place")
  add_step(tab, "Save as favorite")
  tab.click("Save")
  expect task_ways(tab)[6..] == List.filled(2, "4.8 s, 2 presses Hold OK Hold Star")

  tab.click("Edit task Keep a place")
  add_step(tab, "Call this place")
  tab.click("Save")
  expect task_ways(tab)[6..] == List.filled(2, "6.7 s, 4 presses OK Turn left Star Hold OK")
  tab.reload()
  tab.click("Tasks")
  expect task_outlines(tab)[3] == "From Map: Save as favorite, Call this place"
}

test "a task needs a name of its own, of any length, and at least one step" {
  set_time_limit(120s)
  tab = open_tasks()
  for target in ["Add task", "Save"] { tab.click(target) }
  expect tab.is_visible("Give it a name.") and tab.is_visible("Give it at least one step.")
  add_step(tab, "Zoom in")
  tab.type("Name", " skip THE tolls ")
  tab.click("Save")
  expect tab.is_visible("That name is taken.") and not tab.is_visible("Give it at least one step.")

  name = "Zoom in on the junction that's coming up, without looking for long"
  tab.type("Name", " {name} ")
  for target in ["Remove step 1", "Save"] { tab.click(target) }
  expect tab.is_visible("Give it at least one step.")
  add_step(tab, "Zoom in")
  add_step(tab, "No such command")
  tab.click("Save")
  expect tab.texts(css("main .task-name"))[3..] == [name]
}

test "a task takes twenty steps, and no more" {
  set_time_limit(120s)
  tab = open_tasks()
  tab.click("Edit task Skip the tolls")
  for _ in 0..18 { add_step(tab, "Zoom in") }
  expect not tab.is_visible("Add a step") and tab.is_visible("A task has at most 20 steps.")
  tab.click("Save")
  expect task_ways(tab)[3].starts_with("17.4 s, 22 presses")
}

test "steps are reordered, changed and removed, and the start and the switch are saved" {
  set_time_limit(120s)
  tab = open_tasks()
  tab.click("Edit task Drive to a charger")
  move_step_up(tab, "Choose place", 2)
  tab.type("Step 1", "Find parking")
  tab.type("Starting mode", "Search")
  for target in ["Remove step 3", "Parked only", "Save"] { tab.click(target) }
  expect task_outlines(tab)[0]
    == "From Search, parked only: Find parking, Choose place, Next item, Start guidance"
  expect task_ways(tab)[..2] == List.filled(2, "6.6 s, 4 presses Turn left OK Turn right OK")
  tab.click("Undo")
  expect task_ways(tab)[0] == charger_way and tab.is_disabled("Undo")
}

// The form shows Find a charger third, but it hasn't been put down.
fn open_with_lifted_step() -> BrowserTab {
  tab = open_tasks()
  tab.click("Edit task Drive to a charger")
  tab.press_in("Move Find a charger", "enter")
  for _ in 0..2 { tab.press("down") }
  tab
}

test "Save keeps a step that's still lifted where it's shown" {
  set_time_limit(120s)
  tab = open_with_lifted_step()
  tab.click("Save")
  expect task_outlines(tab)[0]
    == "From Map: Next item, Next item, Find a charger, Choose place, Start guidance"
  expect task_ways(tab)[1].starts_with("13.2 s, 8 presses")
}

const lifted_hint = "Press Enter, or tap its new place, to put the step down. Escape cancels."

test "a lifted step has a hint until Enter or Tab puts it down, or Escape puts it back" {
  set_time_limit(120s)
  (key, first, news) =
    each(("enter", "25", "Dropped"), ("tab", "25", "Dropped"), ("escape", "18", "Canceled"))
  tab = open_with_lifted_step()
  expect tab.is_visible(lifted_hint)
  save_button = tab.bounding_box("Save")
  tab.press(key)
  expect not tab.is_visible(lifted_hint) and tab.bounding_box("Save") == save_button
  expect tab.value("Step 1") == first and tab.has_text(css(".steps [aria-live]"), news)
}

test "a lifted step is kept by a click that moves no focus, and by focus that moves by itself" {
  set_time_limit(120s)
  tab = open_with_lifted_step()
  if each(true, false) { tab.fire_event(css("dialog h2"), "click") } else { tab.focus("Name") }

  // These are Next item and Find a charger.
  expect (tab.value("Step 1"), tab.value("Step 3")) == ("25", "18")
}

// What's done between moving a lifted step and Save.
type Ending = nothing | enter | escape | tab_on | tab_back | click_away | focus_away | other_tab

fn Ending.make(self, tab: BrowserTab) {
  match self {
    :nothing => {}
    :enter | :escape => tab.press(@name)
    :tab_on => tab.press("tab")
    :tab_back => tab.press("shift+tab")
    :click_away => tab.click(css("dialog h2"))
    :focus_away => tab.focus("Name")
    :other_tab => {
      var design = example_design()
      design.urgent_limit = 3
      store_design(tab, design)
    }
  }
}

test "however a step is lifted and left, only Escape takes back its move" {
  set_time_limit(240s)
  tab = open_tasks()
  steps: List<Text> = [
    "Type an address", "Next letter", "Enter letter", "Finish typing", "Choose place",
    "Start guidance",
  ]
  var dice = random.new(1), wrong = List<(Text, Ending)>()
  for lift in ["enter", "space", "click"] {
    for ending in Ending.all {
      from = dice.below(steps.size)
      to = (from + 1 + dice.below(steps.size - 1)) % steps.size
      store_design(tab, example_design())
      tab.click("Edit task Enter an address")
      handle = "Move {steps[from]}"
      if lift == "click" { tab.click(handle) } else { tab.press_in(handle, lift) }
      for _ in 0..(to - from).abs() {
        tab.press(if to > from { "down" } else { "up" })
      }

      ending.make(tab)
      tab.click("Save")

      var wanted = copy steps
      if ending != :escape { wanted.insert(to, wanted.remove(from)) }
      if task_outlines(tab)[2] != "From Map, parked only: {wanted.join(", ")}" {
        wrong.push((lift, ending))
      }
    }
  }

  expect wrong == []
}

test "a step can be dragged" {
  tab = open_tasks()
  tab.click("Edit task Skip the tolls")
  tab.drag("Move Show map", "Move Avoid tolls")
  tab.click("Save")
  expect task_outlines(tab)[1] == "From Map: Show map, Avoid tolls"
}

test "deleting a task can be undone, and a form that's canceled leaves nothing behind" {
  set_time_limit(120s)
  tab = open_tasks()
  for target in ["Edit task Skip the tolls", "Remove step 1", "Cancel"] { tab.click(target) }
  for target in ["Edit task Skip the tolls", "Save"] { tab.click(target) }
  expect tab.is_disabled("Undo")
  for target in ["Edit task Skip the tolls", "Delete"] { tab.click(target) }
  expect tab.texts(css("main .task-name")) == ["Drive to a charger", "Enter an address"]
  tab.click("Undo")
  expect task_ways(tab)[2] == tolls_way
}

test "a gap stays through a save, until it's filled or removed" {
  set_time_limit(120s)
  tab = open_tab("/")
  delete_command(tab, "Next item")
  tab.click("Tasks")
  tab.click("Edit task Drive to a charger")
  tab.type("Step 2", "Previous item")
  tab.click("Save")
  expect task_outlines(tab)[0]
    == "From Map: Find a charger, Previous item, (gap), Choose place, Start guidance"
  expect task_ways(tab)[..2] == ["No way", "No way"]
  for target in ["Edit task Drive to a charger", "Remove step 3", "Save"] { tab.click(target) }
  expect task_ways(tab)[1] == "8.8 s, 5 presses OK Turn right Turn left OK OK"
}

test "an open form keeps a command that's renamed, and loses one that's deleted or replaced" {
  set_time_limit(120s)
  (radio, honk) = (ModeId(9), CommandId(40))
  var design = example_design()
  design.put_mode(radio, "Radio", the_map, :list)
  design.put_command(honk, Command { name: "Beep" })
  tab = open_tasks()
  store_design(tab, design)
  tab.click("Edit task Skip the tolls")
  tab.type("Starting mode", "Radio")
  add_step(tab, "Beep")
  design.put_command(honk, Command { name: "Honk" })
  store_design(tab, design)
  expect (tab.value("Starting mode"), tab.value("Step 3")) == ("9", "40")

  // This tab may or may not hear of the deletions before the new ones get those ids.
  if each(true, false) { store_design(tab, example_design()) }
  design.put_mode(radio, "Phone", the_map, :list)
  design.put_command(honk, Command { name: "Wipe" })
  store_design(tab, design)
  tab.click("Save")
  expect task_outlines(tab)[1] == "From Map: Avoid tolls, Show map, (gap)"
}
