import test_tabs { css, open_tab }
import ../helpers { address_way, charger_way, set_time, store_design, toggle_switch, tolls_way }
import ../rules/design { Command, Design, Task, TaskId }

with test_tabs

test "the sheet has every slot, all forty counts and the findings" {
  tab = open_tab("/")
  tab.click("Print")
  expect tab.count(css(".paper .box p")) == 9 * 16
  expect tab.texts(css(".paper .box-back p"))[..8] == [
    "Press Go back",
    "Hold –",
    "Press Go back → Map",
    "Hold –",
    "Press Delete letter",
    "Hold –",
    "Press Go back → Search",
    "Hold –",
  ]
  expect tab.texts(css(".paper .exit"))[2] == "Back to the map: 2 presses parked, NO WAY driving"
  cells = tab.texts(css(".paper .press-counts td"))
  expect cells.size == 40 * 4
  expect cells[24..28] == ["Cancel route", "3", "3", "Hold OK → Knob → Hold Back"]
  expect cells[156..] == ["Update maps", "3", "Locked", "Menu → Hold Knob → Hold OK (parked only)"]
  expect tab.count(css(".paper .noted")) == 6
}

test "the sheet sends a driver round a locked shortcut" {
  tab = open_tab("/")
  toggle_switch(tab, "Open search", "Lock it while driving")
  tab.click("Print")
  cells = tab.texts(css(".paper td"))
  expect cells[44..48] == ["Open search", "1", "Locked", "OK (parked only)"]
  expect cells[72..76] == ["Find a charger", "2", "4", "Menu → Star → Back → Turn right"]
  expect cells[152..156] == ["Night colors", "3", "No way", "Menu → Hold Knob → OK (parked only)"]
}

test "printing from any tab gives the present mapping, and nothing else" {
  tab = open_tab("/")
  tab.click("Apply fix")
  expect tab.is_visible("Undo") and not tab.is_visible("Presses from the map")
  tab.set_printing(true)
  expect tab.is_visible("Presses from the map") and not tab.is_visible("Undo")
  expect tab.texts(css(".exit"))[2] == "Back to the map: 1 press parked, 1 press driving"
}

test "a long list of commands is printed whole" {
  var design = Design("Long")
  for number in 0..250 {
    design.put_command(CommandId(number), Command { name: "Command {number}" })
  }

  design.assign(the_map, :ok, CommandId(249))
  tab = open_tab("/")
  store_design(tab, design)
  tab.set_printing(true)
  cells = tab.texts(css(".on-paper td"))
  expect cells.size == 250 * 4 and cells[996..] == ["Command 249", "1", "1", "OK"]
}

test "printing while any dialog is open gives the mapping, and not the dialog" {
  tab = open_tab("/")
  (first, opener) =
    each(("Assign", "OK: Open search"), ("Assign", "Edit this mode"), ("New", "A blank design"))
  for target in [first, opener] { tab.click(target) }
  tab.set_printing(true)
  expect not tab.is_visible(css("dialog"))
  expect tab.is_visible("Presses from the map")
  tab.set_printing(false)
  expect tab.is_visible(css("dialog"))
}

test "the sheet has each task's quickest ways, the five times and the tasks' findings" {
  tab = open_tab("/")
  tab.click("Tasks")
  set_time(tab, "Driving limit", "9.2")
  tab.set_printing(true)
  expect tab.texts(css(".on-paper .task-name"))
    == ["Drive to a charger", "Skip the tolls", "Enter an address"]
  expect tab.texts(css(".on-paper .quickest"))
    == [charger_way, charger_way, tolls_way, tolls_way, address_way, "No way"]
  expect tab.texts(css(".on-paper .times span")) == [
    "Short press: 1.0 s",
    "Hold: 1.8 s",
    "Click of the knob: 0.5 s",
    "Reading a new screen: 1.2 s",
    "Driving limit: 9.2 s",
  ]
  expect tab.texts(css(".on-paper .noted"))[3]
    .starts_with("Drive to a charger takes too long while driving. It takes 9.3 s")
}

test "a long list of tasks is printed whole" {
  var design = Design("Long")
  design.put_command(CommandId(0), Command { name: "Beep" })
  design.assign(the_map, :ok, CommandId(0))
  for number in 0..120 {
    design.put_task(TaskId(number), Task { name: "Task {number}", steps: [CommandId(0)] })
  }

  tab = open_tab("/")
  store_design(tab, design)
  tab.set_printing(true)
  expect tab.texts(css(".on-paper .quickest")) == List.filled(2 * 120, "1.0 s, 1 press OK")
}
