import test_tabs { css, open_tab }

test "a row shows one input across the modes, and a cell edits its own slot" with test_tabs {
  tab = open_tab("/")
  tab.click("All slots")
  expect tab.texts(css(".matrix th"))[..4] == ["Input", "Map", "Search", "Keyboard"]
  expect tab.texts(css(".on-knob")) == [
    "Recenter", "Recent places", "Enter letter", "·", "Edit route", "·", "Check traffic", "·", "·",
  ]
  expect tab.texts(css(".flagged")) == ["Save as favorite", "Delete letter"]
  expect tab.count(css(".usual")) == 5 * 7
  tab.click("Back in Settings: empty")
  tab.press("enter")
  expect tab.is_visible("Back in Settings: Go back") and tab.count(css(".usual")) == 36
}
