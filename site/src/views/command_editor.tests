import test_tabs { css, open_tab }
import ../helpers { search_counts, store_design, toggle_switch }
import ../rules/design { Design }

with test_tabs

test "a new command needs a name of its own, and is then offered first" {
  tab = open_tab("/")
  tab.click("Press counts")
  tab.click("Add command")
  tab.click("Save")
  expect tab.is_visible("Give it a name.")
  tab.type("Name", " zoom IN ")
  tab.click("Save")
  expect tab.is_visible("That name is taken.")
  tab.type("Name", " Quick settings ")
  tab.type("On the screen, it", "Opens Settings")
  tab.click("Save")
  expect tab.is_visible("1 command is on no slot")
    and tab.is_visible("Night colors is behind a locked step")
  tab.click("Assign")
  tab.click("Hold Menu: empty")
  tab.press("enter")
  expect tab.is_visible("Hold Menu: Quick settings")
    and not tab.is_visible("Night colors is behind a locked step")
}

test "locking a step sends the driving count the long way round" {
  tab = open_tab("/")
  toggle_switch(tab, "Open search", "Lock it while driving")
  search_counts(tab, "charger")
  expect tab.texts(css(".figure")) == ["2", "4", "4"]
  expect tab.texts(css(".counts kbd")) == ["Menu", "Star", "Back", "Turn right"]
}

test "a form that's abandoned leaves nothing behind" {
  tab = open_tab("/")
  tab.click("Press counts")
  tab.click("Edit Zoom in")
  tab.type("Name", "Closer")
  tab.click("It's urgent")
  tab.press("escape")
  tab.click("Edit Zoom in")
  expect tab.value("Name") == "Zoom in" and not tab.is_checked("It's urgent")
  tab.click("Save")
  expect tab.is_disabled("Undo")
}

test "deleting a command empties its slots, and ends a drive's hunt for it" {
  tab = open_tab("/")
  tab.click("Press counts")
  tab.click("Show Zoom in on the wheel")
  tab.click("Press counts")
  tab.click("Edit Zoom in")
  tab.click("Delete")
  tab.click("Test drive")
  expect tab.is_visible("Turn right: empty") and tab.value("Goal") == ""
  tab.click("Undo")
  expect tab.is_visible("Turn right: Zoom in")
}

test "a command stays put if another tab deletes its mode while the form is open" {
  (editor, other) = (open_tab("/"), open_tab("/"))
  for target in ["Press counts", "Edit Open menu"] { editor.click(target) }
  editor.type("Name", "Beep")
  for target in ["Main menu", "Edit this mode", "Delete"] { other.click(target) }
  editor.click("Save")
  other.click("Menu: Beep")
  expect other.texts(css(".effect"))[0] == "Stays put"
}

test "renaming a command keeps a lock that another tab set while the form was open" {
  set_time_limit(120s)
  (editor, other) = (open_tab("/"), open_tab("/"))
  for target in ["Press counts", "Edit Open search"] { editor.click(target) }
  editor.type("Name", "Find a place")
  toggle_switch(other, "Open search", "Lock it while driving")
  for target in ["Save", "Print"] { editor.click(target) }
  expect editor.texts(css(".paper td"))[44..47] == ["Find a place", "1", "Locked"]
}

test "an open form shows another tab's changes, and says when it's now about something else" {
  set_time_limit(120s)
  tab = open_tab("/")
  for target in ["Press counts", "Edit Show map"] { tab.click(target) }
  tab.type("Name", "Home")
  expect tab.count(css("dialog .alert")) == 0 and not tab.is_checked("Lock it while driving")

  var other = Design("Another car")
  other.put_command(CommandId(0), Command { name: "Open the trunk", is_locked: true })
  store_design(tab, other)
  expect tab.value("Name") == "Home" and tab.is_checked("Lock it while driving")
  expect tab.texts(css("dialog .alert")) == [
    "Another tab has changed “Show map” to “Open the trunk”, which is what this form now edits.",
  ]
}

test "a command that changes the trip is marked wherever the other marks are, and stays so" {
  set_time_limit(120s)
  tab = open_tab("/")
  for target in ["Press counts", "Edit Zoom in"] { tab.click(target) }
  expect not tab.is_checked("It changes the trip")
  for target in ["It changes the trip", "Save"] { tab.click(target) }
  expect tab.count(css(`[aria-label="Edit Zoom in"] + .trip`)) == 1

  tab.reload()
  expect tab.texts(css(".slot:has(.trip) .name")) == ["Navigate home", "Zoom in"]
  tab.click("Turn right: Zoom in")
  expect tab.count(css("dialog .trip")) == 8
  for target in ["Cancel", "All slots"] { tab.click(target) }
  expect tab.count(css(".matrix .trip")) == 9
  tab.set_printing(true)
  expect tab.count(css(".on-paper .trip")) == 9
  expect tab.has_text(css(".on-paper .legend"), "Changes the trip")
}
