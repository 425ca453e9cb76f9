import test_tabs { css, open_tab }

with test_tabs

test "a command is found by typing, fills just that slot, and outlasts a reload" {
  tab = open_tab("/")
  tab.click("Hold Back: empty")
  tab.type("Command", " CANCEL")
  expect tab.texts(css(".option-name")) == ["Cancel route"]
  tab.press("enter")
  tab.reload()
  expect tab.is_visible("Hold Back: Cancel route")
  tab.click(css("[role=tab]", text: "Search"))
  expect tab.is_visible("Hold Back: empty")
}

test "Escape, a name that matches nothing and a stray Enter all change nothing" {
  tab = open_tab("/")
  tab.click("OK: Open search")
  tab.type("Command", "eject")
  tab.press("enter")
  tab.click("Cancel")
  tab.click("OK: Open search")
  tab.type("Command", "zoom")
  tab.press("escape")
  tab.click("OK: Open search")
  tab.press("enter")
  expect tab.is_visible("OK: Open search") and tab.is_disabled("Undo")
}

test "emptying a slot can be undone and redone" {
  tab = open_tab("/")
  tab.click("OK: Open search")
  tab.click("Empty this slot")
  expect tab.is_visible("OK: empty")
  tab.press("ctrl+z")
  expect tab.is_visible("OK: Open search") and tab.is_disabled("Undo")
  tab.click("Redo")
  expect tab.is_visible("OK: empty") and tab.is_disabled("Redo")
}

test "the keys redo a change, and a reload keeps it but forgets how to undo it" {
  tab = open_tab("/")
  tab.click("OK: Open search")
  tab.click("Empty this slot")
  for keys in ["ctrl+z", "ctrl+shift+z"] { tab.press(keys) }
  expect tab.is_visible("OK: empty") and not tab.is_disabled("Undo")
  tab.reload()
  expect tab.is_visible("OK: empty") and tab.is_disabled("Undo")
}

test "two tabs that edit at once keep both changes, and neither undoes the other's" {
  first = open_tab("/")
  second = open_tab("/")
  first.click("OK: Open search")
  second.click("Knob: Recenter")
  first.click("Empty this slot")
  second.click("Empty this slot")
  expect first.is_visible("OK: empty") and first.is_visible("Knob: empty")
  expect first.is_disabled("Undo")
  second.click("Undo")
  expect first.is_visible("OK: empty") and first.is_visible("Knob: Recenter")
}

test "holding Enter on an empty slot opens it, and picks nothing" {
  tab = open_tab("/")
  tab.focus("Hold Back: empty")
  tab.key_down("enter")
  tab.key_repeat("enter")
  tab.key_up("enter")
  expect tab.texts(css("dialog h2")) == ["Hold Back in Map"]
  tab.type("Command", "cancel")
  tab.press("enter")
  expect tab.is_visible("Hold Back: Cancel route")
}

test "a slot's search gives the likeliest first, and a step's keeps the commands' order" {
  tab = open_tab("/")
  (clicks, field, offered) = each(
    (
      ["Main menu", "Knob: Check traffic"],
      "Command",
      ["Edit route", "Cancel route", "Route overview"],
    ),
    (["Tasks", "Add task"], "Add a step", ["Cancel route", "Route overview", "Edit route"]),
  )
  for target in clicks { tab.click(target) }
  tab.type(field, "  ROUTE ")
  expect tab.texts(css(".option-name")) == offered.map(name => Text(name))
  tab.type(field, "zzz")
  expect tab.is_visible("No command has that name. You can add one under Press counts.")
}
