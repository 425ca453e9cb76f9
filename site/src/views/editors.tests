import test_tabs { BrowserTab, css, open_tab }
import ../helpers { store_design, store_text, stored_text }
import ../rules/design { Design }

with test_tabs

test "a slot's dialog that another tab closed stays closed when that tab undoes the deletion" {
  (editor, other) = (open_tab("/"), open_tab("/"))
  for target in ["Search", "Hold Back: empty"] { editor.click(target) }
  expect editor.count(css("dialog")) == 1
  for target in ["Search", "Edit this mode", "Delete", "Undo"] { other.click(target) }
  expect editor.count(css("dialog")) == 0
}

test "any dialog whose subject goes is closed for good, and says why" {
  set_time_limit(120s)
  tab = open_tab("/")
  (place_name, opener) = each(
    ("Search", "OK: Say a destination"),
    ("Search", "Edit this mode"),
    ("Press counts", "Edit Zoom in"),
    ("Tasks", "Edit task Skip the tolls"),
  )
  for target in [place_name, opener] { tab.click(target) }
  expect tab.count(css("dialog")) == 1
  store_design(tab, Design("Blank"))
  store_text(tab, none)
  expect tab.count(css("dialog")) == 0
  expect tab.is_visible("Another tab has deleted what you were editing.")
}

test "holding Enter on anything that opens a dialog changes nothing" {
  set_time_limit(120s)
  tab = open_tab("/")
  (first, opener) = each(
    ("Assign", "Hold Back: empty"),
    ("Assign", "OK: Open search"),
    ("Search", "Knob button"),
    ("All slots", "Hold Back in Map: empty"),
    ("Assign", "Add a mode"),
    ("Assign", "Edit this mode"),
    ("Press counts", "Edit Zoom in"),
    ("Tasks", "Add task"),
    ("Tasks", "Edit task Skip the tolls"),
    ("New", "A blank design"),
  )
  tab.click(first)
  tab.focus(opener)
  tab.key_down("enter")
  for _ in 0..4 { tab.key_repeat("enter") }
  tab.key_up("enter")
  expect tab.is_disabled("Undo")
}

// The form of one of the example's modes, commands or tasks.
table Sample | tab: Str       | opener: Str                | adder: Str    | saved_name: Str {
  mode       | "Traffic"      | "Edit this mode"           | "Add a mode"  | "Traffic"
  command    | "Press counts" | "Edit Recenter"            | "Add command" | "Recenter"
  task       | "Tasks"        | "Edit task Skip the tolls" | "Add task"    | "Skip the tolls"
}

fn Sample.open(self) -> BrowserTab {
  tab = open_tab("/")
  for target in [@tab, @opener] { tab.click(target) }
  tab
}

test "a click outside a form cancels it" {
  set_time_limit(120s)
  sample = each(Sample.mode, :command, :task)
  tab = sample.open()
  tab.type("Name", "Something else")
  tab.point_at(css("dialog"), -20, 10)
  tab.pointer_down()
  tab.pointer_up()
  expect tab.count(css("dialog")) == 0 and stored_text(tab) is none
  tab.click(sample.opener)
  expect tab.value("Name") == sample.saved_name
}

test "each form has its own headings, its own longest name and its own notice of a deletion" {
  set_time_limit(120s)
  (sample, label, longest, notice) = each(
    (Sample.mode, "Mode", some("40"), "Deleted Traffic. Commands that opened it now stay put."),
    (:command, "Command", "40", "Deleted Recenter, and emptied its slots."),
    (:task, "Task", none, "Deleted Skip the tolls."),
  )
  tab = sample.open()
  expect tab.name_of(css("dialog")) == label and tab.attribute("Name", "maxlength") == longest
  expect tab.texts(css("dialog h2, footer button"))
    == ["Edit {sample.name}", "Delete", "Cancel", "Save"]
  tab.type("Name", "Not saved")
  tab.click("Delete")
  expect tab.is_visible(notice) and tab.count(css(".toast")) == 1

  // Nothing is called wrong before the first try at saving.
  tab.click(sample.adder)
  expect tab.texts(css("dialog h2, footer button")) == ["New {sample.name}", "Cancel", "Save"]
  expect tab.is_focused("Name") and tab.count(css("dialog [role=alert]")) == 0
}
