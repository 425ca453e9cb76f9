import test_tabs { BrowserTab, css, open_tab, wait }

with test_tabs

fn start_drive() -> BrowserTab {
  tab = open_tab("/")
  tab.click("Test drive")
  tab
}

fn showing(tab: BrowserTab) -> Text { tab.texts(css(".mode-name")).join("") }
fn said(tab: BrowserTab) -> Text { tab.texts(css(".verdict")).join("") }
fn trail(tab: BrowserTab) -> List<Text> { tab.texts(css(".trail li")) }

test "a locked command is refused while driving, and pulling away can spring a trap" {
  tab = start_drive()
  tab.click("OK button")
  tab.click("Hold OK: Type an address")
  tab.click("Hold Knob: empty")
  expect trail(tab)
    == ["1. OK Open search", "2. Hold OK Type an address is locked", "3. Hold Knob Nothing happens"]
  expect showing(tab) == "Search"
  tab.click("Parked")
  tab.click("Hold OK: Type an address")
  expect showing(tab) == "Keyboard" and not said(tab).contains("trapped")
  tab.click("Driving")
  tab.click("OK button")
  expect showing(tab) == "Keyboard" and said(tab).contains("trapped")
}

test "a goal compares the presses made with the shortest way" {
  tab = start_drive()
  tab.type("Goal", "Cancel route")
  expect said(tab) == "Cancel route is 3 presses from Map. Can you find it?"
  for key in ["w", "y", "s", "k", "shift+y", "l"] { tab.press_in("Start over", key) }
  expect said(tab)
    == "Reached Cancel route in 5 presses. It can be done in 3: Star → Knob → Hold Back."
  tab.type("Goal", "Night colors")
  expect said(tab) == "There's no way to Night colors from Map while driving."
  expect tab.is_disabled("Show me")
}

test "Show me plays the shortest way once, even if it's asked twice" {
  tab = start_drive()
  tab.type("Goal", "Take detour")
  tab.click("Show me")
  expect tab.texts(css(".key.lit")) == ["Menu"]
  wait(1s)
  tab.click("Show me")
  wait(10s)
  expect trail(tab) == ["1. Menu Open menu", "2. Knob Check traffic", "3. OK Take detour"]
  expect said(tab) == "Reached Take detour in 3 presses. There's no shorter way."
}

test "a press of one's own stops a demonstration" {
  tab = start_drive()
  tab.type("Goal", "Take detour")
  tab.click("Show me")
  wait(1300ms)
  tab.click("Back button")
  wait(10s)
  expect trail(tab) == ["1. Menu Open menu", "2. Back Go back"]
  tab.click("Start over")
  expect trail(tab) == [] and tab.count(css(".key.lit")) == 0
}

test "a hold is one long press, and a release just before it is one short press" {
  tab = start_drive()
  tab.point_at("Voice button", 20, 20)
  for time in [2s, 450ms] {
    tab.pointer_down()
    wait(time)
    tab.pointer_up()
    wait(1s)
  }

  expect trail(tab) == ["1. Hold Voice Mute guidance", "2. Voice Repeat instruction"]
}

test "the wheel's keys do nothing in the other tabs" {
  tab = open_tab("/")
  tab.press("h")
  tab.click("Test drive")
  expect showing(tab) == "Map"
  tab.press("h")
  expect showing(tab) == "Search"
}

test "the wheel's keys work straight after a goal is picked" {
  tab = start_drive()
  tab.type("Goal", "Navigate home")
  tab.press_in("Goal", "s")
  expect trail(tab) == ["1. Star Navigate home"] and said(tab).starts_with("Reached Navigate home")
}

test "two quick presses are two presses" {
  tab = start_drive()
  tab.double_click(each("OK button", "OK: Open search"))
  expect trail(tab) == ["1. OK Open search", "2. OK Say a destination"]
}

test "Show me goes round a locked step while driving" {
  tab = open_tab("/")
  for target in ["Press counts", "Edit Navigate home", "Lock it while driving", "Save"] {
    tab.click(target)
  }

  tab.click("Test drive")
  tab.type("Goal", "Start guidance")
  tab.click("Show me")
  wait(10s)
  expect trail(tab) == ["1. Hold OK Route overview", "2. OK Start guidance"]
}

test "a goal is counted from the mode that's showing when it's picked" {
  tab = start_drive()
  tab.click("Star button")
  tab.type("Goal", "Cancel route")
  expect said(tab) == "Cancel route is 2 presses from Route preview. Can you find it?"
  for key in ["k", "shift+y"] { tab.press_in("Start over", key) }
  expect said(tab) == "Reached Cancel route in 2 presses. There's no shorter way."
}

test "a new command doesn't take a deleted one's place as the goal" {
  set_time_limit(120s)
  tab = open_tab("/")
  for target in ["Press counts", "Add command"] { tab.click(target) }
  tab.type("Name", "Honk")
  for target in ["Save", "Test drive"] { tab.click(target) }
  tab.type("Goal", "Honk")
  expect said(tab) == "There's no way to Honk from Map while driving."

  tab.click("Press counts")
  tab.type(css("input[type=search]"), "Honk")
  tab.press("enter")
  for target in ["Edit Honk", "Delete", "Add command"] { tab.click(target) }
  tab.type("Name", each("Wipe", "Honk"))
  for target in ["Save", "Test drive"] { tab.click(target) }
  expect tab.value("Goal") == "" and said(tab).ends_with("Pick a goal to race the shortest way.")
}
