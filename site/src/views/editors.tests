import test_tabs { css, open_tab }
import ../helpers { store_design, store_text }
import ../rules/design { Design }

with test_tabs

test "a slot's dialog that another tab closed stays closed when that tab undoes the deletion" {
  (editor, other) = (open_tab("/"), open_tab("/"))
  for target in ["Search", "Hold Back: empty"] { editor.click(target) }
  expect editor.count(css("dialog")) == 1
  for target in ["Search", "Edit this mode", "Delete", "Undo"] { other.click(target) }
  expect editor.count(css("dialog")) == 0
}

test "any dialog whose subject goes is closed for good, and says why" {
  set_time_limit(120s)
  tab = open_tab("/")
  (place_name, opener) = each(
    ("Search", "OK: Say a destination"),
    ("Search", "Edit this mode"),
    ("Press counts", "Edit Zoom in"),
    ("Tasks", "Edit task Skip the tolls"),
  )
  for target in [place_name, opener] { tab.click(target) }
  expect tab.count(css("dialog")) == 1
  store_design(tab, Design("Blank"))
  store_text(tab, none)
  expect tab.count(css("dialog")) == 0
  expect tab.is_visible("Another tab has deleted what you were editing.")
}

test "holding Enter on anything that opens a dialog changes nothing" {
  set_time_limit(120s)
  tab = open_tab("/")
  (first, opener) = each(
    ("Assign", "Hold Back: empty"),
    ("Assign", "OK: Open search"),
    ("Search", "Knob button"),
    ("All slots", "Hold Back in Map: empty"),
    ("Assign", "Add a mode"),
    ("Assign", "Edit this mode"),
    ("Press counts", "Edit Zoom in"),
    ("Tasks", "Add task"),
    ("Tasks", "Edit task Skip the tolls"),
    ("New", "A blank design"),
  )
  tab.click(first)
  tab.focus(opener)
  tab.key_down("enter")
  for _ in 0..4 { tab.key_repeat("enter") }
  tab.key_up("enter")
  expect tab.is_disabled("Undo")
}
