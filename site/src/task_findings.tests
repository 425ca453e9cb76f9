// How tasks that fail are flagged, starting from the example.
import test_tabs { BrowserTab, css, open_tab }
import ./helpers {
  add_step, address_way, charger_way, choose_file, delete_command, finding_titles, move_step_up,
  open_tasks, set_time, task_outlines, task_ways, toggle_switch, tolls_way,
}

with test_tabs

fn explanation(tab: BrowserTab, title: Str) -> Text {
  tab.click(css(".title", text: title))
  tab.texts(css(".detail")).join("")
}

test "a task may take as long as the limit, and no longer" {
  set_time_limit(120s)
  tab = open_tasks()
  set_time(tab, "Driving limit", "9.3")
  expect finding_titles(tab).size == 6
  set_time(tab, "Driving limit", "9.2")
  title = "Drive to a charger takes too long while driving"
  expect finding_titles(tab).size == 7 and finding_titles(tab)[3] == title
  expect tab.texts(css(".finding .status"))[2..5] == ["Buried", "Task", "Inconsistent"]
  expect explanation(tab, title)
    == "It takes 9.3 s, and the limit is 9.2 s. The quickest way is OK → Turn right → Turn right → Turn right → OK → OK."
  expect tab.texts(css(".finding .row button")) == ["Edit the task"]
  for target in ["Edit the task", "Parked only", "Save"] { tab.click(target) }
  expect finding_titles(tab).size == 6
}

test "a task that a driver can't do is flagged at its earliest such step" {
  set_time_limit(120s)
  tab = open_tasks()
  for target in ["Edit task Enter an address", "Parked only", "Save"] { tab.click(target) }
  toggle_switch(tab, "Next item", "Lock it while driving")
  tab.click("Tasks")
  expect finding_titles(tab).size == 8
    and finding_titles(tab)[3..5] == [
      "Drive to a charger can't be done while driving",
      "Enter an address can't be done while driving",
    ]
  expect explanation(tab, finding_titles(tab)[3])
    == "While driving, no way gets through step 2, Next item."
  expect explanation(tab, finding_titles(tab)[4])
    == "While driving, no way gets through step 1, Type an address."
  expect task_ways(tab) == [charger_way, "No way", tolls_way, tolls_way, address_way, "No way"]
}

test "a task can't be done if it has to change the trip, until that's one of its steps" {
  set_time_limit(120s)
  tab = open_tab("/")
  toggle_switch(tab, "Edit route", "It changes the trip")
  tab.click("Tasks")
  expect explanation(tab, "Skip the tolls can't be done")
    == "Even when parked, no way gets through step 1, Avoid tolls."
  tab.click("Edit task Skip the tolls")
  add_step(tab, "Edit route")
  move_step_up(tab, "Edit route", 2)
  tab.click("Save")
  expect task_ways(tab)[2..4] == [tolls_way, tolls_way] and finding_titles(tab).size == 6
}

test "a deleted command leaves gaps that no new one fills, and a file keeps them" {
  set_time_limit(120s)
  tab = open_tab("/")
  delete_command(tab, "Next item")
  tab.click("Add command")
  tab.type("Name", "Wipe")
  for target in ["Save", "Tasks", "Download"] { tab.click(target) }

  other = open_tab("/", browser: "colleague")
  choose_file(other, tab.downloads()[0].body)
  for target in ["Replace", "Tasks"] { other.click(target) }
  for each_tab in [tab, other] {
    expect task_outlines(each_tab)[0]
      == "From Map: Find a charger, (gap), (gap), Choose place, Start guidance"
    expect explanation(each_tab, "Drive to a charger can't be done")
      == "Even when parked, no way gets through step 2, a gap where a command was deleted."
  }

  for _ in 0..2 { tab.click("Undo") }
  expect task_ways(tab)[..2] == [charger_way, charger_way] and finding_titles(tab).size == 6
}

test "a task that's parked only is still flagged if it can't be done at all" {
  set_time_limit(120s)
  tab = open_tab("/")
  delete_command(tab, "Enter letter")
  expect explanation(tab, "Enter an address can't be done").contains("step 3, a gap")
}
