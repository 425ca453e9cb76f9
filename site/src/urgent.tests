// An urgent command that a driver can get to in time only by changing the trip.
import test_tabs { BrowserTab, css, open_tab }
import ./helpers { empty_slots, finding_titles, look_up_counts, toggle_switch }

with test_tabs

const costly_hazard = "Report hazard is urgent, but getting to it changes the trip"

// From Route options, the only way to Report hazard in two presses is then OK, Hold Star.
fn open_without_harmless_way() -> BrowserTab {
  tab = open_tab("/")
  for _ in 0..8 { tab.click("Apply fix") }
  expect tab.is_visible("Nothing to flag")

  // Map, Hold Star is harmless, and Cancel route isn't flagged for being marked itself.
  empty_slots(tab, "Route options", ["Hold Star: Report hazard"])
  expect tab.is_visible("Nothing to flag")
  empty_slots(tab, "Route options", ["Map: Show map"])
  tab
}

test "there's no all-clear while reporting a hazard in time starts guidance" {
  set_time_limit(120s)
  tab = open_without_harmless_way()
  expect not tab.is_visible("Nothing to flag")
  expect finding_titles(tab) == [costly_hazard] and not tab.is_visible("It's deliberate")
  detail = "The limit while driving is 2 presses. From Route options, every way within it changes the trip."
  expect tab.texts(css(".detail")) == [detail] and tab.is_visible("Go to Route options")
  tab.click("Print")
  expect tab.texts(css(".paper .noted")) == ["{costly_hazard}. {detail}"]
  expect look_up_counts(tab, "hazard")[..3] == ["1", "1", "2"] and tab.count(css(".buried")) == 0

  expect tab.texts(css(".advice")) == ["Put “Report hazard” on Hold Star in Route options."]
  tab.click("Apply fix")
  expect tab.is_visible("Nothing to flag")
}

test "that finding follows the limit and the marks, and a buried command doesn't get it" {
  set_time_limit(120s)
  tab = open_without_harmless_way()

  // Menu, Map, Hold Star is harmless.
  tab.click("Raise the limit")
  expect tab.is_visible("Nothing to flag")
  for _ in 0..2 { tab.click("Lower the limit") }
  expect finding_titles(tab)
    == ["Mute guidance", "Repeat instruction", "Report hazard", "Cancel route"].map(
      name => "{name} is urgent, but too far away"
    )
  tab.click("Raise the limit")
  expect finding_titles(tab) == [costly_hazard]
  toggle_switch(tab, "Start guidance", "It changes the trip")
  expect tab.is_visible("Nothing to flag")
}

test "it comes right after the buried commands" {
  tab = open_tab("/")
  empty_slots(tab, "Route options", ["Map: Show map"])
  expect finding_titles(tab).size == 7
  expect finding_titles(tab)[2..4] == ["Cancel route is urgent, but too far away", costly_hazard]
}

test "its finding and its fix name each mode, and its button goes to the first" {
  tab = open_tab("/")
  for mode in ["Route options", "Route preview"] { empty_slots(tab, mode, ["Map: Show map"]) }
  tab.click(css(".title", text: costly_hazard))
  expect tab.texts(css(".detail")) == [
    "The limit while driving is 2 presses. From Route preview, Route options, every way within it changes the trip.",
  ]
  expect tab.texts(css(".advice"))
    == ["Put “Report hazard” on Hold Menu in Route preview, Route options."]
  expect tab.texts(css(".finding .row button")) == ["Apply fix", "Go to Route preview"]
}
