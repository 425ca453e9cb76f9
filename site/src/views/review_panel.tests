import test_tabs { BrowserTab, css, open_tab }
import ../helpers { empty_slots, finding_titles, store_design, toggle_switch }
import ../rules/design { Command, Design, the_map }
import ../rules/small {
  back, finish, open_preview, preview, results, search, show_map, small_design,
}

with test_tabs

test "the example's faults are listed, and each is explained" {
  tab = open_tab("/")
  expected = [
    ("Keyboard has no way back while driving", "Parked, the way back is OK → Map."),
    ("Settings has no way back to the map", "whether the car is parked or moving"),
    (
      "Cancel route is urgent, but too far away",
      "is 2 presses. It takes 3 from Map, Results. It takes 4 from Search, Main menu, Traffic.",
    ),
    (
      "Back does something else in Keyboard",
      "Back is “Go back” in 7 of the 9 modes, but here it's “Delete letter”.",
    ),
    (
      "Save as favorite moves in Route preview",
      "It's on Star in 1 other mode, but here it's on Hold Star.",
    ),
    ("Night colors is behind a locked step", "a driver can't get to it"),
  ]
  expect finding_titles(tab) == expected.map(((title, _)) => copy title)
  expect tab.is_visible("6 findings")
  expect tab.texts(css(".trapped")) == ["Keyboard", "Settings"]
  for (title, detail) in expected {
    tab.click(css(".title", text: title))
    expect tab.has_text(css(".detail"), detail)
  }
}

test "a finding leads to its mode, where the odd slot is marked until it's called deliberate" {
  tab = open_tab("/")
  tab.click(css(".title", text: "Back does something else in Keyboard"))
  tab.click("Go to Keyboard")
  expect tab.texts(css(".flagged .name")) == ["Delete letter"]
  tab.click("It's deliberate")
  expect tab.count(css(".flagged")) == 0 and tab.is_visible("5 findings")
  tab.click("Flag Back in Keyboard again")
  expect tab.is_visible("6 findings")
}

test "emptying a command's only slot is flagged at once, with all that it cuts off" {
  tab = open_tab("/")
  tab.click("Main menu")
  tab.click("Knob: Check traffic")
  tab.click("Empty this slot")
  expect tab.is_visible("Traffic can't be opened")
  tab.click(css(".title", text: "1 command is on no slot"))
  expect tab.texts(css(".detail")) == ["Check traffic."]
}

test "the limit decides which urgent commands are buried" {
  tab = open_tab("/")
  tab.click("Lower the limit")
  expect tab.is_visible("Report hazard is urgent, but too far away")
    and tab.is_disabled("Lower the limit")
  for _ in 0..2 { tab.click("Raise the limit") }
  expect tab.is_visible("3 presses") and tab.is_visible("6 findings")
  tab.click("Raise the limit")
  expect tab.is_visible("5 findings")
}

test "each fix does what it says, and together they clear the review" {
  tab = open_tab("/")
  for advice in [
    "Put “Show map” on Map in Keyboard.",
    "Put “Show map” on Map in Settings.",
    "Put “Cancel route” on Hold Back in Map.",
    "Put “Go back” on Back, and move “Delete letter” to Hold Map.",
    "Move “Save as favorite” to Star.",
    "Put “Report hazard” on Hold Star, and move “Avoid highways” to Hold Map.",
    "Put “Night colors” on Hold Menu in Main menu.",
  ] {
    expect tab.texts(css(".advice")) == [advice]
    tab.click("Apply fix")
  }

  expect finding_titles(tab) == ["Night colors moves in Settings"]
  tab.click("Apply fix")
  expect tab.is_visible("Nothing to flag")
  tab.click(css("[role=tab]", text: "Keyboard"))
  expect tab.is_visible("Map: Show map")
    and tab.is_visible("Back: Go back")
    and tab.is_visible("Hold Map: Delete letter")
}

test "a double click applies one fix" {
  tab = open_tab("/")
  tab.double_click("Apply fix")
  expect tab.is_visible("5 findings")
}

test "a buried command's counts are a driver's, and take no locked shortcut" {
  tab = open_tab("/")
  toggle_switch(tab, "Open search", "Lock it while driving")
  toggle_switch(tab, "Find a charger", "It's urgent")
  tab.click(css(".title", text: "Find a charger is urgent, but too far away"))
  expect tab.texts(css(".detail")) == [
    "The limit while driving is 2 presses. It takes 4 from Map, Route options, Traffic. It takes 3 from Route preview, Main menu.",
  ]
}

test "an urgent command that's locked is flagged as one that a driver can never use" {
  tab = open_tab("/")
  toggle_switch(tab, "Mute guidance", "Lock it while driving")
  tab.click(css(".title", text: "Mute guidance is urgent, but too far away"))
  expect tab.texts(css(".detail"))
    == ["It's also locked while driving, so a driver can never use it."]
}

test "a single finding takes the all-clear off the panel and the sheet" {
  tab = open_tab("/")
  for target in ["New", "A blank design", "Replace", "Print"] { tab.click(target) }
  expect tab.is_visible("Nothing to flag") and tab.is_visible("Nothing is flagged.")
  for target in ["Press counts", "Add command"] { tab.click(target) }
  tab.type("Name", "Beep")
  for target in ["Save", "Print"] { tab.click(target) }
  expect tab.is_visible("1 finding")
  expect not tab.is_visible("Nothing to flag") and not tab.is_visible("Nothing is flagged.")
}

test "no fix is offered that would move a slot that was called deliberate" {
  tab = open_tab("/")
  tab.click(css(".title", text: "Back does something else in Keyboard"))
  for target in ["Go to Keyboard", "It's deliberate", "Hold Back: empty"] { tab.click(target) }
  tab.type("Command", "Go back")
  tab.press("enter")
  tab.click(css(".title", text: "Go back moves in Keyboard"))
  expect tab.texts(css(".advice")) == []

  tab.click("Flag Back in Keyboard again")
  expect tab.texts(css(".advice"))
    == ["Put “Go back” on Back, and move “Delete letter” to Hold Back."]
}

test "a file's limit may be the largest number, which can't be raised" {
  var design = Design("No limit")
  design.urgent_limit = Int.max_value()
  tab = open_tab("/")
  store_design(tab, design)
  tab.click("Raise the limit")
  expect tab.is_disabled("Undo")
  tab.click("Lower the limit")
  expect tab.has_text(css(".limit"), wording.presses(Int.max_value() - 1))
}

test "empty slots don't count against a habit, but a new mode gets only what most modes share" {
  set_time_limit(120s)
  tab = open_tab("/")
  for mode in ["Map", "Search", "Results"] { empty_slots(tab, mode, ["Back: Go back"]) }
  tab.click(css(".title", text: "Back does something else in Keyboard"))
  expect tab.texts(css(".detail"))
    == ["Back is “Go back” in 4 of the 5 modes where it's filled, but here it's “Delete letter”."]

  tab.click("Add a mode")
  tab.type("Name", "Charging")
  tab.click("Save")
  expect tab.texts(css(".slot .name:not(.vacant)"))
    == ["Show map", "Open menu", "Repeat instruction", "Mute guidance"]
  tab.click("All slots")
  expect tab.count(css(".usual")) == 4 * 8
}

fn put_cancel_on_hold_back(tab: BrowserTab, mode: Str) {
  for target in [css("[role=tab]", text: mode), "Hold Back: empty"] { tab.click(target) }
  tab.type("Command", "Cancel route")
  tab.press("enter")
}

test "a mode whose only way back is Cancel route is a costly exit, until that's unmarked" {
  set_time_limit(120s)
  tab = open_tab("/")
  put_cancel_on_hold_back(tab, "Settings")
  title = "Settings has no way back without changing the trip"
  expect finding_titles(tab).size == 9 and finding_titles(tab)[1] == title

  // The ways from there to the other three urgent commands run Cancel route too.
  expect tab.texts(css(".finding .status"))[..6]
    == ["Trap", "Costly exit", "Buried", "Costly way", "Costly way", "Costly way"]
  expect tab.texts(css(".trapped")) == ["Keyboard"]

  tab.click(css(".title", text: title))
  detail = "While driving, every way back changes the trip. The shortest is Hold Back, which runs “Cancel route”."
  expect tab.texts(css(".detail")) == [detail]
  expect tab.texts(css(".advice")) == ["Put “Show map” on Map in Settings."]
  expect tab.is_visible("Go to Settings") and not tab.is_visible("It's deliberate")
  tab.click("Print")
  expect tab.texts(css(".paper .exit"))[8]
    == "Back to the map: 1 press parked (changes the trip: Cancel route), 1 press driving (changes the trip: Cancel route)"
  expect tab.texts(css(".paper .noted"))[1] == "{title}. {detail}"

  toggle_switch(tab, "Cancel route", "It changes the trip")
  expect finding_titles(tab).size == 5 and not finding_titles(tab).has(title)
}

test "a locked way back doesn't excuse a costly one, which is listed after the traps" {
  tab = open_tab("/")
  put_cancel_on_hold_back(tab, "Keyboard")
  expect finding_titles(tab)[..2]
    == ["Settings has no way back to the map", "Keyboard has no way back without changing the trip"]
}

test "a longer way back will do, if it leaves the trip alone" {
  tab = open_tab("/")
  var expected = finding_titles(tab)
  expected.insert(3, "Report hazard is urgent, but getting to it changes the trip")
  empty_slots(tab, "Route options", ["Map: Show map", "Back: Go back"])
  expect finding_titles(tab) == expected
  empty_slots(tab, "Route options", ["Menu: Open menu"])
  expect finding_titles(tab).size == 9 and finding_titles(tab)[5] == "Skip the tolls can't be done"
  expect finding_titles(tab)[2] == "Route options has no way back without changing the trip"
}

test "a costly exit's explanation names each marked command on a driver's way, and no other" {
  var design = small_design()
  design.put_command(back, Command { name: "Drop a stop", effect: :goes_back, changes_trip: true })
  design.put_command(show_map, Command {
    name: "Quit",
    effect: :opens(the_map),
    changes_trip: true,
  })

  attic = ModeId(9)
  design.put_mode(attic, "Attic", the_map, :list)
  design.assign(attic, :ok, open_preview)
  design.assign(attic, :star, finish)
  for mode in [preview, results] { design.assign(mode, :back, back) }
  design.assign(search, :map, show_map)

  tab = open_tab("/")
  store_design(tab, design)
  tab.click(css(".title", text: "Attic has no way back without changing the trip"))
  expect tab.has_text(
    css(".detail"),
    "The shortest is OK → Back → Back → Map, which runs “Drop a stop” and “Quit”.",
  )
}
