// The ways that the page gives in the example, worked out by hand.
import test_tabs { BrowserTab, css, open_tab, wait }
import ./helpers { empty_slots, search_counts, store_design, toggle_switch }
import ./rules/design { Command }
import ./rules/example { example_design }

with test_tabs

const warnings = css("main .trip-warning")

fn click_each(tab: BrowserTab, targets: [Str]) {
  for target in targets { tab.click(target) }
}

fn in_counts(tab: BrowserTab, command: Str) -> Text {
  search_counts(tab, command)
  tab.texts(css(".counts td"))[4]
}

fn on_sheet(tab: BrowserTab, command: Str) -> Text {
  tab.click("Print")
  cells = tab.texts(css(".paper .press-counts td"))
  cells[(cells.find(command) else panic("{command} isn't on the sheet")) + 3]
}

// The ways in, parked and driving, and then the ways back.
fn in_assign(tab: BrowserTab, mode: Str) -> List<Text> {
  tab.click("Assign")
  tab.click(css("[role=tab]", text: mode))
  tab.texts(css(".ways p"))
}

test "the ways from the map leave the trip alone, in Press counts and on the sheet" {
  set_time_limit(120s)
  tab = open_tab("/")
  for (command, way) in [
    ("Avoid tolls", "Hold OK → Knob → Star"),
    ("Cancel route", "Hold OK → Knob → Hold Back"),
    ("Next item", "Hold OK → Turn right"),
    ("Navigate home", "Star"),
    ("Start guidance", "Hold OK → OK"),
  ] {
    expect in_counts(tab, command) == way.replace(" → ", " ")
    expect on_sheet(tab, command) == way
  }

  expect tab.count(css(".paper .press-counts td")) == 40 * 4 and tab.count(warnings) == 0
  tab.resize(1366, 2400)  // Only the rows in view are drawn.
  search_counts(tab, "")
  expect tab.count(css(".counts .way")) == 40 and tab.count(warnings) == 0
}

test "so does a way from another mode" {
  tab = open_tab("/")
  tab.click("Press counts")
  tab.type("Count from", "Traffic")
  expect in_counts(tab, "Edit route") == "Map Hold OK Knob"
}

test "so do the tree's branches, and a mode's way in" {
  tab = open_tab("/")
  tab.click("Mode tree")
  for situation in ["Parked", "Driving"] {
    tab.click(situation)
    expect tab.texts(css(".stage > .subtree > ul > li > .edge")) == ["OK", "Hold OK", "Menu"]
    expect tab.texts(css(".mode-name, .edge"))[5..7] == ["Hold OK", "Route preview"]
  }

  expect in_assign(tab, "Route options")[..2] == ["Parked Hold OK Knob", "Driving Hold OK Knob"]
}

test "so does a mode's way back" {
  tab = open_tab("/")
  click_each(tab, ["Route options", "Hold Knob: empty"])
  tab.type("Command", "Show map")
  tab.press("enter")
  click_each(tab, ["Map: Show map", "Empty this slot"])
  expect in_assign(tab, "Route options")[2..] == ["Parked Hold Knob", "Driving Hold Knob"]
}

test "so do the ways that the test drive plays and recommends" {
  tab = open_tab("/")
  tab.click("Test drive")
  tab.type("Goal", "Avoid highways")
  tab.click("Show me")
  wait(10s)
  expect tab.texts(css(".trail strong")) == ["1. Hold OK", "2. Knob", "3. Hold Star"]
  tab.click("Start over")
  for key in ["l", "shift+h", "k", "shift+s"] { tab.press_in("Start over", key) }
  expect tab.texts(css(".verdict"))
    == ["Reached Avoid highways in 4 presses. It can be done in 3: Hold OK → Knob → Hold Star."]
}

test "so does the way in a finding's explanation" {
  tab = open_tab("/")
  click_each(tab, ["Results", "Hold Knob: empty"])
  tab.type("Command", "Show map")
  tab.press("enter")
  tab.click("Map: Show map")
  tab.type("Command", "Cancel route")
  tab.press("enter")
  expect tab.texts(css(".detail")) == [
    "Parked, the way back is OK → Hold Knob. If the car pulls away first, every way back has a locked step.",
  ]
}

test "ways follow the marks at once, and with Undo" {
  set_time_limit(120s)
  tab = open_tab("/")
  for command in ["Navigate home", "Route overview"] {
    toggle_switch(tab, command, "It changes the trip")
  }

  expect in_counts(tab, "Cancel route") == "Star Knob Hold Back"
  click_each(tab, ["Undo", "Undo"])
  expect tab.texts(css(".counts td"))[4] == "Hold OK Knob Hold Back"
}

test "a way that has to change the trip has a warning, until the mark is undone" {
  set_time_limit(120s)
  tab = open_tab("/")
  toggle_switch(tab, "Edit route", "It changes the trip")
  expect in_counts(tab, "Avoid tolls") == "Hold OK Knob Star changes the trip: Edit route"
  expect in_counts(tab, "Edit route") == "Hold OK Knob"
  expect on_sheet(tab, "Avoid tolls") == "Hold OK → Knob → Star changes the trip: Edit route"
  expect on_sheet(tab, "Edit route") == "Hold OK → Knob"
  expect in_assign(tab, "Route options") == [
    "Parked Hold OK Knob changes the trip: Edit route",
    "Driving Hold OK Knob changes the trip: Edit route",
    "Parked Map",
    "Driving Map",
  ]
  expect tab.count(warnings) == 2
  tab.click("Undo")
  expect tab.count(warnings) == 0
}

test "a warning follows parked only, and names its commands in the way's order" {
  set_time_limit(120s)
  tab = open_tab("/")
  for command in ["Open settings", "Open menu"] {
    toggle_switch(tab, command, "It changes the trip")
  }

  warning = "changes the trip: Open menu, Open settings"
  expect in_counts(tab, "Night colors") == "Menu Hold Knob OK parked only {warning}"
  expect on_sheet(tab, "Night colors") == "Menu → Hold Knob → OK (parked only) {warning}"
  expect in_assign(tab, "Settings")[..2] == ["Parked Menu Hold Knob {warning}", "Driving No way"]
}

test "the shortest way is given with its warning, though a longer one leaves the trip alone" {
  tab = open_tab("/")
  click_each(tab, ["Route options", "Map: Show map", "Empty this slot"])
  expect in_assign(tab, "Route options")[2..]
    == ["Parked OK changes the trip: Start guidance", "Driving OK changes the trip: Start guidance"]
}

test "a trap's parked way back isn't printed without its warning" {
  set_time_limit(120s)
  tab = open_tab("/")
  toggle_switch(tab, "Finish typing", "It changes the trip")
  tab.click("Print")
  expect tab.texts(css(".paper .noted"))[0]
    .contains("Parked, the way back is OK → Map. That changes the trip: Finish typing. If the car")
}

test "each count of a way back on the sheet is followed by its own way's warning" {
  set_time_limit(120s)
  tab = open_tab("/")
  click_each(tab, ["Route options", "Map: Show map", "Empty this slot", "Print"])
  expect tab.texts(css(".paper .exit"))[4..6] == [
    "Back to the map: 1 press parked, 1 press driving",
    "Back to the map: 1 press parked (changes the trip: Start guidance), 1 press driving (changes the trip: Start guidance)",
  ]

  tab.click("Undo")
  toggle_switch(tab, "Finish typing", "It changes the trip")
  tab.click("Print")
  expect tab.texts(css(".paper .exit"))[2]
    == "Back to the map: 2 presses parked (changes the trip: Finish typing), NO WAY driving"
}

test "on a phone, a way back's warning wraps, even with a long name" {
  var design = example_design()
  for id, command in copy design.commands {
    if command.name == "Finish typing" {
      design.put_command(id, Command { ..command, name: "W".repeat(40), changes_trip: true })
    }
  }

  tab = open_tab("/")
  tab.resize(360, 740)
  store_design(tab, design)
  tab.click("Print")
  box = tab.bounding_box(css(".paper .exit strong"))
  expect box.x >= 0.0 and box.x + box.width <= 350.0
}

test "on a phone, the whole of each warning is in view, even with long names" {
  set_time_limit(120s)
  var design = example_design()
  for id, command in copy design.commands {
    if command.name == "Open menu" or command.name == "Open settings" {
      name = command.name.replace(" ", "").pad_end(40, fill: 'W')
      design.put_command(id, Command { ..command, name, changes_trip: true })
    }
  }

  tab = open_tab("/")
  tab.resize(360, 740)
  store_design(tab, design)
  search_counts(tab, "Night colors")
  expect_warnings_in_view(tab, 1)
  _ = in_assign(tab, "Settings")
  expect_warnings_in_view(tab, 1)
  tab.click("Print")
  expect_warnings_in_view(tab, 5)
}

fn expect_warnings_in_view(tab: BrowserTab, count: Int) {
  boxes = tab.bounding_boxes(warnings)
  expect boxes.size == count
  expect boxes.all(box => box.x >= 0.0 and box.x + box.width <= 350.0 and box.width >= 100.0)
  expect not tab.overflows_horizontally(warnings) and not tab.overflows_horizontally(css("html"))
}

test "a fix may open a mode by changing the trip, and the ways in then warn of that" {
  set_time_limit(120s)
  tab = open_tab("/")
  toggle_switch(tab, "Check traffic", "It changes the trip")
  tab.click("Assign")
  empty_slots(tab, "Main menu", ["Knob: Check traffic"])
  tab.click(css(".title", text: "Traffic can't be opened"))
  expect tab.texts(css(".advice")) == ["Put “Check traffic” on Hold Menu in Main menu."]
  tab.click("Apply fix")
  expect in_assign(tab, "Traffic")[..2] == [
    "Parked Menu Hold Menu changes the trip: Check traffic",
    "Driving Menu Hold Menu changes the trip: Check traffic",
  ]
}
