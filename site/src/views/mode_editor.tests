import test_tabs { css, open_tab }
import ../helpers { stored_design }

with test_tabs

const traffic = ModeId(7)

test "a new mode has the shared slots, or else is a trap" {
  tab = open_tab("/")
  tab.click("Add a mode")
  tab.type("Name", "Charging")
  tab.click("Save")
  expect tab.texts(css(".slot .name:not(.vacant)"))
    == ["Show map", "Open menu", "Repeat instruction", "Mute guidance", "Go back"]
  expect tab.is_visible("Charging can't be opened")
  tab.click("Add a mode")
  tab.type("Name", "charging")
  tab.click("Save")
  expect tab.is_visible("That name is taken.")
  tab.type("Name", "Weather")
  tab.click("Fill in the slots that most modes share")
  tab.click("Save")
  expect tab.texts(css(".trapped")) == ["Keyboard", "Settings", "Weather"]
}

test "going back follows a mode's new parent, and the map can't be deleted" {
  tab = open_tab("/")
  tab.click("Edit this mode")
  expect not tab.is_visible("Delete")
  tab.click("Cancel")
  tab.click("Search")
  tab.click("Edit this mode")
  expect tab.is_visible("Delete")
  tab.type("Going back leads to", "Traffic")
  tab.click("Save")
  tab.click("Test drive")
  tab.click("OK button")
  tab.click("Back button")
  expect tab.texts(css(".mode-name")) == ["Traffic"]
}

test "a mode can be deleted while other tabs are driving in it and editing it" {
  (first, driver, editor) = (open_tab("/"), open_tab("/"), open_tab("/"))
  driver.click("Test drive")
  driver.click("OK button")
  driver.click("Parked")
  editor.click("Search")
  editor.click("OK: Say a destination")
  first.click("Search")
  first.click("Edit this mode")
  first.click("Delete")
  expect first.texts(css(".mode-name")) == ["Map"] and first.is_visible("Keyboard can't be opened")
  expect driver.texts(css(".mode-name")) == ["Map"]
  expect editor.count(css("dialog")) == 0
  first.click("Undo")
  expect first.is_visible("OK: Say a destination") and first.is_visible("6 findings")
}

test "renaming a mode keeps a parent that another tab set while the form was open" {
  (editor, other) = (open_tab("/"), open_tab("/"))
  for tab in [editor, other] {
    for target in ["Search", "Edit this mode"] { tab.click(target) }
  }

  editor.type("Name", "Find")
  other.type("Going back leads to", "Traffic")
  for tab in [other, editor] { tab.click("Save") }
  for target in ["Test drive", "OK button"] { other.click(target) }
  expect other.texts(css(".mode-name")) == ["Find"]
  other.click("Back button")
  expect other.texts(css(".mode-name")) == ["Traffic"]
}

test "a mode can't have another mode's name, but may have its own or a command's" {
  tab = open_tab("/")
  for target in ["Traffic", "Edit this mode"] { tab.click(target) }
  tab.type("Name", "  search ")
  tab.click("Save")
  expect tab.is_visible("That name is taken.")
  (typed, saved) = each(("  TRAFFIC ", "TRAFFIC"), ("Recenter", "Recenter"))
  tab.type("Name", typed)
  tab.click("Save")
  expect stored_design(tab)?.modes.get(traffic)?.name == saved
}

test "a form that another tab renames says so, and saves both tabs' changes" {
  (editor, other) = (open_tab("/"), open_tab("/"))
  for tab in [editor, other] {
    for target in ["Traffic", "Edit this mode"] { tab.click(target) }
  }

  editor.type("Picture on the display", "tiles")
  other.type("Name", "Jams")
  other.click("Save")
  expect editor.texts(css("dialog .alert"))
    == ["Another tab has changed “Traffic” to “Jams”, which is what this form now edits."]
  editor.click("Save")
  modes = stored_design(editor)?.modes else panic("nothing is saved")
  expect modes[traffic].name == "Jams" and modes[traffic].picture == :tiles
  expect modes[modes[traffic].parent].name == "Main menu"
}
