// An urgent command that a driver can get to in time only by changing the trip.
import test_tabs { BrowserTab, css, open_tab }
import ./views/review_panel { empty_slots, titles }

with test_tabs

const costly_hazard = "Report hazard is urgent, but getting to it changes the trip"

// From Route options, the only way to Report hazard in two presses is then OK, Hold Star.
fn open_without_harmless_way() -> BrowserTab {
  tab = open_tab("/")
  for _ in 0..8 { tab.click("Apply fix") }
  expect tab.is_visible("Nothing to flag")

  // Map, Hold Star is harmless, and Cancel route isn't flagged for being marked itself.
  empty_slots(tab, "Route options", ["Hold Star: Report hazard"])
  expect tab.is_visible("Nothing to flag")
  empty_slots(tab, "Route options", ["Map: Show map"])
  tab
}

test "there's no all-clear while reporting a hazard in time starts guidance" {
  set_time_limit(120s)
  tab = open_without_harmless_way()
  expect not tab.is_visible("Nothing to flag")
  expect titles(tab) == [costly_hazard]
}
