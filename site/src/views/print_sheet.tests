import test_tabs { css, open_tab }

with test_tabs

test "the sheet has every slot, all forty counts and the findings" {
  tab = open_tab("/")
  tab.click("Print")
  expect tab.count(css(".paper .box p")) == 9 * 16
  expect tab.texts(css(".paper .box-back p"))[..8] == [
    "Press Go back",
    "Hold –",
    "Press Go back → Map",
    "Hold –",
    "Press Delete letter",
    "Hold –",
    "Press Go back → Search",
    "Hold –",
  ]
  expect tab.texts(css(".paper .exit"))[2] == "Back to the map: 2 presses parked, NO WAY driving"
  cells = tab.texts(css(".paper td"))
  expect cells.size == 40 * 4
  expect cells[24..28] == ["Cancel route", "3", "3", "Star → Knob → Hold Back"]
  expect cells[156..] == ["Update maps", "3", "Locked", "Menu → Hold Knob → Hold OK (parked only)"]
  expect tab.count(css(".paper .noted")) == 6
}

test "printing from any tab gives the present mapping, and nothing else" {
  tab = open_tab("/")
  tab.click("Apply fix")
  expect tab.is_visible("Undo") and not tab.is_visible("Presses from the map")
  tab.set_printing(true)
  expect tab.is_visible("Presses from the map") and not tab.is_visible("Undo")
  expect tab.texts(css(".exit"))[2] == "Back to the map: 1 press parked, 1 press driving"
}
