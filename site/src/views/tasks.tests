import test_tabs { css, open_tab }
import ../helpers {
  address_way, charger_way, open_tasks, task_outlines, task_ways, toggle_switch, tolls_way,
}

with test_tabs

test "the example has three tasks, each with its quickest ways" {
  tab = open_tasks()
  expect tab.texts(css("main .task-name"))
    == ["Drive to a charger", "Skip the tolls", "Enter an address"]
  expect task_outlines(tab) == [
    "From Map: Find a charger, Next item, Next item, Choose place, Start guidance",
    "From Map: Avoid tolls, Show map",
    "From Map, parked only: Type an address, Next letter, Enter letter, Finish typing, Choose place, Start guidance",
  ]
  expect task_ways(tab) == [charger_way, charger_way, tolls_way, tolls_way, address_way, "No way"]
  expect tab.is_visible("6 findings")
}

test "a shortcut that changes the trip is taken only once it's unmarked" {
  tab = open_tab("/")
  toggle_switch(tab, "Navigate home", "It changes the trip")
  tab.click("Tasks")
  expect task_ways(tab)[2..4] == List.filled(2, "7.6 s, 4 presses Star Knob Star Map")
}
