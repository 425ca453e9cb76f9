import test_tabs { css, open_tab }
import ../helpers { look_up_counts, toggle_switch }

with test_tabs

test "the counts and ways match those worked out by hand" {
  tab = open_tab("/")
  expect look_up_counts(tab, "Mute") == ["1", "1", "1", "Hold Voice"]
  expect look_up_counts(tab, "Cancel") == ["3", "3", "4", "Hold OK", "Knob", "Hold Back"]
  expect tab.count(css(".buried")) == 1
  expect look_up_counts(tab, "Type an") == ["2", "Locked", "Locked", "OK", "Hold OK"]
  expect look_up_counts(tab, "Night") == ["3", "No way", "No way", "Menu", "Hold Knob", "OK"]
  tab.type("Count from", "Route preview")
  expect look_up_counts(tab, "Cancel") == ["2", "2", "4", "Knob", "Hold Back"]
}

test "the bars share out all forty commands, and follow a change" {
  tab = open_tab("/")
  tab.click("Press counts")
  expect tab.texts(css(".spread-parked > span"))
    == ["1 press: 13", "2 presses: 14", "3 presses: 13"]
  expect tab.texts(css(".spread-driving > span"))
    == ["1 press: 13", "2 presses: 12", "3 presses: 6", "Locked: 8", "No way: 1"]
  tab.click(css(".title", text: "Cancel route is urgent, but too far away"))
  tab.click("Apply fix")
  expect tab.texts(css(".spread-parked > span"))
    == ["1 press: 14", "2 presses: 14", "3 presses: 12"]
  expect look_up_counts(tab, "Cancel") == ["1", "1", "2", "Hold Back"]
}

test "the bars count from the chosen mode" {
  tab = open_tab("/")
  tab.click("Press counts")
  tab.type("Count from", "Settings")
  expect tab.texts(css(".spread-parked > span")) == ["1 press: 2", "No way: 38"]
  expect tab.texts(css(".spread-driving > span")) == ["1 press: 1", "Locked: 8", "No way: 31"]
}

test "Count from stays while other views are visited, and through a renaming and an Undo" {
  set_time_limit(120s)
  tab = open_tab("/")
  tab.click("Press counts")
  tab.type("Count from", "Traffic")
  expect look_up_counts(tab, "Cancel")[1] == "4"
  for way_out in ["Show Cancel route on the wheel", "Assign"] {
    for target in [way_out, "Press counts"] { tab.click(target) }
    expect tab.value("Count from") == "7" and look_up_counts(tab, "Cancel")[1] == "4"
  }

  for target in ["Assign", "Traffic", "Edit this mode"] { tab.click(target) }
  tab.type("Name", "Jams")
  for target in ["Save", "Press counts"] { tab.click(target) }
  expect tab.value("Count from") == "7" and look_up_counts(tab, "Cancel")[1] == "4"
  for target in ["Assign", "Edit this mode", "Delete", "Press counts"] { tab.click(target) }
  expect tab.value("Count from") == "0" and look_up_counts(tab, "Cancel")[1] == "3"
  tab.click("Undo")
  expect tab.value("Count from") == "7" and look_up_counts(tab, "Cancel")[1] == "4"
  tab.reload()
  tab.click("Press counts")
  expect tab.value("Count from") == "0"
}

test "a row's way plays on the wheel, from the chosen mode and parked if need be" {
  tab = open_tab("/")
  tab.click("Press counts")
  tab.type("Count from", "Main menu")
  expect look_up_counts(tab, "Night") == ["2", "No way", "No way", "Hold Knob", "OK"]
  tab.click("Show Night colors on the wheel")
  test_tabs.wait(5s)
  expect tab.texts(css(".trail li")) == ["1. Hold Knob Open settings", "2. OK Night colors"]
}

test "a row's way goes round a locked shortcut, or else is marked as parked only" {
  tab = open_tab("/")
  toggle_switch(tab, "Open search", "Lock it while driving")
  expect look_up_counts(tab, "Night")[3..] == ["Menu", "Hold Knob", "OK"]
    and tab.is_visible("parked only")
  expect look_up_counts(tab, "charger")[3..] == ["Menu", "Star", "Back", "Turn right"]
  expect not tab.is_visible("parked only")
  tab.click("Show Find a charger on the wheel")
  test_tabs.wait(10s)
  expect tab.texts(css(".trail strong")) == ["1. Menu", "2. Star", "3. Back", "4. Turn right"]
  expect tab.texts(css("[aria-pressed=true]")) == ["Driving"]
}

test "each column sorts by its own count, with no way as the farthest" {
  tab = open_tab("/")
  tab.click("Press counts")
  for (heading, farthest) in [("Parked", "Cancel route"), ("Driving", "Night colors")] {
    for _ in 0..2 { tab.click(css("th button", text: heading)) }
    expect tab.texts(css(".command"))[0] == farthest
  }
}

test "the worst case sorts by its own count, and the others by the chosen mode's" {
  tab = open_tab("/")
  tab.resize(1366, 2400)  // Only the rows in view are drawn.
  tab.click("Press counts")
  tab.click(css("th button", text: "Worst case"))
  expect tab.texts(css(".command"))[..5]
    == ["Show map", "Go back", "Open menu", "Mute guidance", "Repeat instruction"]

  // Both are two presses from the map, but only Favorites is within two of every mode.
  pair: List<Text> = ["Favorites", "Say a destination"]
  expect tab.texts(css(".command")).filter(name => pair.has(name)) == pair
  tab.type("Count from", "Settings")
  expect tab.texts(css(".command"))[0] == "Show map"
  tab.click(css("th button", text: "Parked"))
  expect tab.texts(css(".command"))[..2] == ["Night colors", "Update maps"]
  tab.click(css("th button", text: "Driving"))
  expect tab.texts(css(".command"))[..2] == ["Night colors", "Type an address"]
}
