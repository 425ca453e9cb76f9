import test_tabs { css, open_tab, role }

with test_tabs

test "each mode shows its own slots, and its name on the display" {
  tab = open_tab("/")
  knob = css(`[aria-label="Knob slots"] .name`)
  expect tab.count(css(".slot")) == 16
  expect tab.texts(knob) == ["Recenter", "Zoom out", "Zoom in", "Empty"]
  tab.click(role(:tab, "Main menu"))
  expect tab.texts(knob) == ["Check traffic", "Empty", "Empty", "Open settings"]
  expect tab.texts(css(".mode-name")) == ["Main menu"]
}

test "a mode shows its ways in and out, parked and driving" {
  tab = open_tab("/")
  tab.click(css("[role=tab]", text: "Keyboard"))
  expect tab.texts(css(".ways p"))
    == ["Parked OK Hold OK", "Driving No way", "Parked OK Map", "Driving No way"]
}

test "a locked slot is marked, and still says where it leads" {
  tab = open_tab("/")
  tab.click(role(:tab, "Main menu"))
  expect tab.texts(css(".lockable .name")) == ["Open settings"]
  expect tab.attribute(css(".lockable .opens"), "data-tip") == "Leads to Settings"
}
