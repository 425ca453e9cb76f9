import test_tabs { BrowserTab, css, open_tab }

with test_tabs

pub fn open_tasks() -> BrowserTab {
  tab = open_tab("/")
  tab.click("Tasks")
  tab
}

// Each task's parked way, and then its driving one.
pub fn ways(tab: BrowserTab) -> List<Text> { tab.texts(css("main .quickest")) }

pub fn outlines(tab: BrowserTab) -> List<Text> { tab.texts(css("main .outline")) }

// Clicks a switch, or Delete, in a command's form, and comes back to the tasks.
pub fn edit_command(tab: BrowserTab, name: Str, control: Str) {
  tab.click("Press counts")
  tab.type(css("input[type=search]"), name)
  tab.press("enter")
  for target in ["Edit {name}", control] { tab.click(target) }
  if control != "Delete" { tab.click("Save") }
  tab.click("Tasks")
}

pub const charger_way = "9.3 s, 6 presses OK Turn right Turn right Turn right OK OK"
pub const tolls_way = "8.4 s, 4 presses Hold OK Knob Star Map"
pub const address_way = "13.3 s, 7 presses OK Hold OK Turn right Knob OK OK OK"

test "the example has three tasks, each with its quickest ways" {
  tab = open_tasks()
  expect tab.texts(css("main .task-name"))
    == ["Drive to a charger", "Skip the tolls", "Enter an address"]
  expect outlines(tab) == [
    "From Map: Find a charger, Next item, Next item, Choose place, Start guidance",
    "From Map: Avoid tolls, Show map",
    "From Map, parked only: Type an address, Next letter, Enter letter, Finish typing, Choose place, Start guidance",
  ]
  expect ways(tab) == [charger_way, charger_way, tolls_way, tolls_way, address_way, "No way"]
  expect tab.is_visible("6 findings")
}

test "a shortcut that changes the trip is taken only once it's unmarked" {
  tab = open_tasks()
  edit_command(tab, "Navigate home", "It changes the trip")
  expect ways(tab)[2..4] == List.filled(2, "7.6 s, 4 presses Star Knob Star Map")
}
