import test_tabs { BrowserTab, css, open_tab }
import ../helpers { store_design, toggle_switch }
import ../rules/design { Command, CommandId, Design }

with test_tabs

test "the tree has each mode under the one that opens it, and its dead ends depend on the car" {
  tab = open_tab("/")
  tab.click("Mode tree")
  expect tab.texts(css(".mode-name, .edge")).join(", ")
    == "Map, OK, Search, Hold OK, Keyboard, Hold OK, Route preview, Knob, Route options, Menu, Main menu, Star, Results, Knob, Traffic, Hold Knob, Settings"
  expect tab.texts(css("li li .mode-name"))
    == ["Keyboard", "Route options", "Results", "Traffic", "Settings"]
  expect tab.texts(css(".barred")) == ["Hold OK", "Hold Knob"]
  expect tab.texts(css(".dead-end .mode-name")) == ["Keyboard", "Settings"]
  tab.click("Parked")
  expect tab.count(css(".barred")) == 0
  expect tab.texts(css(".dead-end .mode-name")) == ["Settings"]
  expect tab.texts(css(".way-back"))[..3] == ["Start", "1 press back", "2 presses back"]
}

test "a mode that nothing opens is drawn apart, and a click goes to its slots" {
  tab = open_tab("/")
  tab.click("Main menu")
  tab.click("Knob: Check traffic")
  tab.click("Empty this slot")
  tab.click("Mode tree")
  expect tab.texts(css(".strays .mode-name")) == ["Traffic"] and tab.count(css(".node")) == 9
  tab.click(css(".strays .node"))
  expect tab.is_visible("OK: Take detour")
}

test "a locked branch gives way to one that a driver can take" {
  tab = open_tab("/")
  toggle_switch(tab, "Route overview", "Lock it while driving")
  tab.click("Mode tree")
  expect tab.texts(css(".mode-name, .edge"))[5..7] == ["Star", "Route preview"]
  tab.click("Parked")
  expect tab.texts(css(".mode-name, .edge"))[5..7] == ["Hold OK", "Route preview"]
}

fn open_from(edit design: Design, from: ModeId, to: ModeId, is_locked: Bool = false) {
  id = design.unused_command_id()
  design.put_command(id, Command { name: "Open {Int(id)}", effect: :opens(to), is_locked })
  design.assign(from, if is_locked { :star } else { :ok }, id)
}

// Each mode opens the next, so the last is `depth` presses from the map.
fn chain(depth: Int) -> Design {
  var design = Design("Chain")
  for number in 1..=depth {
    design.put_mode(ModeId(number), "Mode {number}", the_map, :list)
    open_from(edit design, ModeId(number - 1), ModeId(number))
  }

  design
}

// Asking about the layout moves the test to Chromium, whose stack is the one that matters.
fn open_tree(design: Design) -> BrowserTab {
  tab = open_tab("/")
  expect not tab.overflows_horizontally(css("html"))
  store_design(tab, design)
  tab.click("Mode tree")
  tab
}

const too_deep = "This tree is too deep to draw. The limit is 150 levels below the map."

test "a chain of 400 modes is called too deep to draw" {
  set_time_limit(240s)
  tab = open_tree(chain(399))
  expect tab.is_visible(too_deep) and tab.count(css(".node")) == 0
}

// The tree is the only view that calls itself. It's the depth that's drawn that counts, and not the
// number of modes or any press count.
test "a tree is drawn whole up to the limit, and not at all beyond it" {
  set_time_limit(240s)
  parked_only = each(50, 51)

  // A driver takes 100 presses to the end of the chain, and a parked car takes one.
  var design = chain(100)
  open_from(edit design, the_map, ModeId(100), is_locked: true)
  for number in 101..=100 + parked_only {
    design.put_mode(ModeId(number), "Mode {number}", the_map, :list)
    open_from(edit design, ModeId(number - 1), ModeId(number), is_locked: true)
  }

  tab = open_tree(design)
  expect tab.is_visible(too_deep) == (parked_only == 51)
  expect tab.count(css(".node")) == if parked_only == 51 { 0 } else { design.modes.size }
  tab.click("Parked")
  expect not tab.is_visible(too_deep) and tab.count(css(".node")) == design.modes.size
}
