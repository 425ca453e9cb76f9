import test_tabs { BrowserTab, css, open_tab, wait }
import ../helpers { add_step, delete_command, open_tasks, set_time, toggle_switch }

with test_tabs

fn start_drive() -> BrowserTab {
  tab = open_tab("/")
  tab.click("Test drive")
  tab
}

fn showing(tab: BrowserTab) -> Text { tab.texts(css(".mode-name")).join("") }
fn said(tab: BrowserTab) -> Text { tab.texts(css(".verdict")).join("") }
fn trail(tab: BrowserTab) -> List<Text> { tab.texts(css(".trail li")) }

test "a locked command is refused while driving, and pulling away can spring a trap" {
  tab = start_drive()
  tab.click("OK button")
  tab.click("Hold OK: Type an address")
  tab.click("Hold Knob: empty")
  expect trail(tab)
    == ["1. OK Open search", "2. Hold OK Type an address is locked", "3. Hold Knob Nothing happens"]
  expect showing(tab) == "Search"
  tab.click("Parked")
  tab.click("Hold OK: Type an address")
  expect showing(tab) == "Keyboard" and not said(tab).contains("trapped")
  tab.click("Driving")
  tab.click("OK button")
  expect showing(tab) == "Keyboard" and said(tab).contains("trapped")
}

test "a goal compares the presses made with the shortest way" {
  tab = start_drive()
  tab.type("Goal", "Cancel route")
  expect said(tab) == "Cancel route is 3 presses from Map. Can you find it?"
  for key in ["w", "y", "s", "k", "shift+y", "l"] { tab.press_in("Start over", key) }
  expect said(tab)
    == "Reached Cancel route in 5 presses. It can be done in 3: Hold OK → Knob → Hold Back."
  tab.type("Goal", "Night colors")
  expect said(tab) == "There's no way to Night colors from Map while driving."
  expect tab.is_disabled("Show me")
}

test "Show me plays the shortest way once, even if it's asked twice" {
  tab = start_drive()
  tab.type("Goal", "Take detour")
  tab.click("Show me")
  expect tab.texts(css(".key.lit")) == ["Menu"]
  wait(1s)
  tab.click("Show me")
  wait(10s)
  expect trail(tab) == ["1. Menu Open menu", "2. Knob Check traffic", "3. OK Take detour"]
  expect said(tab) == "Reached Take detour in 3 presses. There's no shorter way."
}

test "a press of one's own stops a demonstration" {
  tab = start_drive()
  tab.type("Goal", "Take detour")
  tab.click("Show me")
  wait(1300ms)
  tab.click("Back button")
  wait(10s)
  expect trail(tab) == ["1. Menu Open menu", "2. Back Go back"]
  tab.click("Start over")
  expect trail(tab) == [] and tab.count(css(".key.lit")) == 0
}

test "a hold is one long press, and a release just before it is one short press" {
  tab = start_drive()
  tab.point_at("Voice button", 20, 20)
  for time in [2s, 450ms] {
    tab.pointer_down()
    wait(time)
    tab.pointer_up()
    wait(1s)
  }

  expect trail(tab) == ["1. Hold Voice Mute guidance", "2. Voice Repeat instruction"]
}

test "the wheel's keys do nothing in the other tabs" {
  tab = open_tab("/")
  tab.press("h")
  tab.click("Test drive")
  expect showing(tab) == "Map"
  tab.press("h")
  expect showing(tab) == "Search"
}

test "the wheel's keys work straight after a goal is picked" {
  tab = start_drive()
  tab.type("Goal", "Navigate home")
  tab.press_in("Goal", "s")
  expect trail(tab) == ["1. Star Navigate home"] and said(tab).starts_with("Reached Navigate home")
}

test "two quick presses are two presses" {
  tab = start_drive()
  tab.double_click(each("OK button", "OK: Open search"))
  expect trail(tab) == ["1. OK Open search", "2. OK Say a destination"]
}

test "Show me goes round a locked step while driving" {
  tab = open_tab("/")
  toggle_switch(tab, "Route overview", "Lock it while driving")
  tab.click("Test drive")
  tab.type("Goal", "Start guidance")
  tab.click("Show me")
  wait(10s)
  expect trail(tab) == ["1. Star Navigate home", "2. OK Start guidance"]
}

test "a goal is counted from the mode that's showing when it's picked" {
  tab = start_drive()
  tab.click("Star button")
  tab.type("Goal", "Cancel route")
  expect said(tab) == "Cancel route is 2 presses from Route preview. Can you find it?"
  for key in ["k", "shift+y"] { tab.press_in("Start over", key) }
  expect said(tab) == "Reached Cancel route in 2 presses. There's no shorter way."
}

test "a new command doesn't take a deleted one's place as the goal" {
  set_time_limit(120s)
  tab = open_tab("/")
  for target in ["Press counts", "Add command"] { tab.click(target) }
  tab.type("Name", "Honk")
  for target in ["Save", "Test drive"] { tab.click(target) }
  tab.type("Goal", "Honk")
  expect said(tab) == "There's no way to Honk from Map while driving."

  delete_command(tab, "Honk")
  tab.click("Add command")
  tab.type("Name", each("Wipe", "Honk"))
  for target in ["Save", "Test drive"] { tab.click(target) }
  expect tab.value("Goal") == "" and said(tab).ends_with("Pick a goal to race the shortest way.")
}

fn press_keys(tab: BrowserTab, keys: [Str]) {
  for key in keys { tab.press_in("Start over", key) }
}

test "a task's drive shows the step and the time, and ends by comparing it with the quickest" {
  tab = start_drive()
  tab.type("Goal", "Drive to a charger")
  expect said(tab) == "Time so far: 0.0 s. Due now: step 1, Find a charger."
  tab.click("Hold Menu: empty")
  press_keys(tab, ["h", "l", "l"])
  expect said(tab) == "Time so far: 6.2 s. Due now: step 3, Next item."
  press_keys(tab, ["l", "h", "h"])
  result = "Drive to a charger took 11.1 s. It can be done in 9.3 s: OK → Turn right → Turn right → Turn right → OK → OK."
  expect said(tab) == result

  // The result stands, even though this changes the trip.
  tab.click("Star button")
  expect said(tab) == result and showing(tab) == "Route preview"
}

test "changing the trip out of turn fails the attempt for good, and the command is named" {
  tab = start_drive()
  tab.type("Goal", "Skip the tolls")
  tab.click("Star button")
  failure = "The attempt failed: “Navigate home” changed the trip out of turn."
  expect said(tab) == failure
  press_keys(tab, ["k", "s", "q"])
  expect said(tab) == failure

  // Avoid tolls is one of the steps, but only once.
  tab.click("Start over")
  press_keys(tab, ["shift+h", "k", "s", "s"])
  expect said(tab) == "The attempt failed: “Avoid tolls” changed the trip out of turn."
}

test "a refused press costs its time and does no step, and parking restarts the task" {
  tab = start_drive()
  tab.type("Goal", "Enter an address")
  press_keys(tab, ["h", "shift+h"])
  expect said(tab)
    == "Time so far: 4.0 s. Due now: step 1, Type an address. There's no way through Enter an address while driving."
  expect tab.is_disabled("Show me")
  tab.click("Parked")
  expect showing(tab) == "Map" and trail(tab) == []
  expect said(tab) == "Time so far: 0.0 s. Due now: step 1, Type an address."
  tab.click("Show me")
  wait(20s)
  expect said(tab) == "Enter an address took 13.3 s. There's no quicker way."
    and trail(tab).size == 7
}

fn start_tolls_from(tab: BrowserTab, mode: Str) {
  for target in ["Tasks", "Edit task Skip the tolls"] { tab.click(target) }
  tab.type("Starting mode", mode)
  for target in ["Save", "Test drive"] { tab.click(target) }
}

test "picking a task, Start over and parking all go to its starting mode, even once that changes" {
  set_time_limit(120s)
  tab = start_drive()
  tab.click("Menu button")
  start_tolls_from(tab, "Results")
  tab.type("Goal", "Skip the tolls")
  expect showing(tab) == "Results"
  for restart in ["Start over", "Parked", "Driving"] {
    for target in ["OK button", restart] { tab.click(target) }
    expect showing(tab) == "Results" and trail(tab) == []
  }

  start_tolls_from(tab, "Traffic")
  expect showing(tab) == "Traffic"
  tab.type("Goal", "Zoom in")
  expect said(tab) == "Zoom in is 2 presses from Traffic. Can you find it?"
  tab.click("Start over")
  expect showing(tab) == "Map"
}

test "Show me plays a task's quickest way, and not its shortest" {
  tab = open_tab("/")
  tab.click("Tasks")
  set_time(tab, "Hold", "5.0")
  tab.click("Test drive")
  tab.type("Goal", "Skip the tolls")
  for target in ["Star button", "Show me"] { tab.click(target) }
  wait(20s)
  expect trail(tab).size == 6 and said(tab) == "Skip the tolls took 11.5 s. There's no quicker way."

  // Undo makes another way the quickest, whose later presses would be wrong here.
  tab.click("Show me")
  wait(800ms)
  tab.click("Undo")
  wait(20s)
  expect trail(tab) == ["1. OK Open search"]
}

test "a command that's shown from Press counts starts where it's counted from, even after a task" {
  set_time_limit(120s)
  tab = start_drive()
  tab.type("Goal", "Skip the tolls")
  tab.click("Press counts")
  tab.type("Count from", "Results")
  tab.click("Show Zoom in on the wheel")
  wait(10s)
  expect trail(tab) == ["1. Map Show map", "2. Turn right Zoom in"]
}

test "a new task doesn't take a deleted one's place as the goal" {
  set_time_limit(120s)
  tab = start_drive()
  tab.type("Goal", "Enter an address")
  for target in ["Tasks", "Edit task Enter an address", "Delete", "Add task"] { tab.click(target) }
  tab.type("Name", each("Wipe", "Enter an address"))
  add_step(tab, "Zoom in")
  for target in ["Save", "Test drive"] { tab.click(target) }
  expect tab.value("Goal") == "" and said(tab).ends_with("Pick a goal to race the shortest way.")
}

// The list of goals has this name twice, so the option is picked by its value.
fn pick_avoid_tolls(tab: BrowserTab, group: Str) {
  option = css(`optgroup[label="` + group + `"] option`, text: "Avoid tolls")
  tab.type("Goal", tab.attribute(option, "value") else panic("it has no value"))
}

test "a task and a command of the same name are different goals" {
  set_time_limit(120s)
  tab = open_tasks()
  tab.click("Edit task Skip the tolls")
  tab.type("Name", "Avoid tolls")
  for target in ["Save", "Test drive"] { tab.click(target) }
  pick_avoid_tolls(tab, "Whole tasks")
  expect said(tab) == "Time so far: 0.0 s. Due now: step 1, Avoid tolls."
  pick_avoid_tolls(tab, "Commands")
  expect said(tab) == "Avoid tolls is 3 presses from Map. Can you find it?"
  press_keys(tab, ["s", "k", "s"])
  expect said(tab) == "Reached Avoid tolls in 3 presses. There's no shorter way."
  tab.type("Goal", "Pick a goal…")
  expect trail(tab) == [] and showing(tab) == "Route options" and tab.is_disabled("Show me")
}
