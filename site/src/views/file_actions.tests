import test_tabs { css, open_tab }
import ../helpers {
  choose_file, first_times, look_up_counts, set_time, shown_times, store_design, store_text,
  stored_text, task_outlines,
}
import ../rules/design { Command, CommandId, Task, the_map }

with test_tabs

test "a downloaded design opens in another browser" {
  tab = open_tab("/")
  tab.click("Apply fix")
  for name in [" Coupé ", "  "] {
    tab.type("Name of the design", name)
    tab.press("enter")
  }

  expect tab.value("Name of the design") == "Coupé"
  tab.click("Download")
  saved = tab.downloads()[0]
  expect saved.name == "Coupé.json"

  other = open_tab("/", browser: "colleague")
  choose_file(other, saved.body)
  other.click("Replace")
  expect other.value("Name of the design") == "Coupé" and other.is_visible("5 findings")
}

test "a file that isn't a whole design is refused" {
  tab = open_tab("/")
  choose_file(tab, each("", "hello", `{"name":"No map","modes":[],"commands":[]}`).bytes)
  expect tab.is_visible("That file isn't a design from this page, so nothing was changed.")
  expect tab.is_disabled("Undo")
}

test "emptying the slots asks first, makes every other mode a trap, and can be undone" {
  tab = open_tab("/")
  for (answer, traps) in [("Cancel", 2), ("Replace", 8)] {
    tab.click("New")
    tab.click("These modes and commands, with empty slots")
    tab.click(answer)
    expect tab.count(css(".trapped")) == traps
  }

  expect tab.is_visible("40 commands are on no slot")
  tab.click("Undo")
  expect tab.is_visible("6 findings")
}

test "every tab can show a blank design" {
  tab = open_tab("/")
  tab.click("New")
  tab.click("A blank design")
  tab.click("Replace")
  for name in ["All slots", "Mode tree", "Tasks", "Test drive", "Press counts"] { tab.click(name) }
  expect tab.is_visible("There are no commands yet.")
}

test "the page says so if what was saved can't be read" {
  tab = open_tab("/")
  store_text(tab, "damaged")
  tab.reload()
  expect tab.has_text(css(".alert"), "couldn't be read") and tab.is_visible("6 findings")
}

test "emptying the slots keeps a mode that another tab added while the question was open" {
  (asker, other) = (open_tab("/"), open_tab("/"))
  for target in ["New", "These modes and commands, with empty slots"] { asker.click(target) }
  other.click("Add a mode")
  other.type("Name", "Charging")
  other.click("Save")
  asker.click("Replace")
  expect asker.count(css(".slot .vacant")) == 16
  expect asker.texts(css(".trapped")).has("Charging")
}

test "when the browser's storage is full, the page says so, and work goes on" {
  tab = open_tab("/")
  tab.click("Apply fix")
  tab.set_storage_full(true)
  for target in ["Apply fix", "Apply fix", "Undo"] { tab.click(target) }
  expect tab.is_visible("4 findings") and tab.has_text(css("[role=alert]"), "couldn't be saved")
  tab.set_storage_full(false)
  tab.click("Redo")
  tab.reload()
  expect tab.is_visible("3 findings")
}

test "the example can be changed when what was saved can't be read, and that text is kept" {
  tab = open_tab("/")
  store_text(tab, "damaged")
  tab.click("Apply fix")
  expect tab.is_visible("5 findings") and tab.stored(:local, "design.unread") == "damaged"
}

test "a file is refused if a name in it is taken or blank, and the notice says which and why" {
  tab = open_tab("/")
  tab.click("Download")
  (name, renamed, notice) = each(
    (`"Results"`, `" search "`, "In that file, a mode's name is taken: “search”."),
    (`"Cancel route"`, `""`, "In that file, a command has no name."),
  )
  choose_file(tab, tab.downloads()[0].text().replace(name, renamed).bytes)
  expect tab.count(css("dialog")) == 0
  expect tab.is_visible("{notice} Nothing was changed.")
  expect tab.is_disabled("Undo") and stored_text(tab) is none
}

// It has a mode named "Café" and a command named "Süd", and neither is the last of its kind.
fn named_design() -> Design {
  var design = Design("Names")
  for name in ["Café", "Radio"] {
    design.put_mode(design.unused_mode_id(), name, the_map, :list)
  }

  for name in ["Süd", "Beep"] {
    design.put_command(design.unused_command_id(), Command { name })
  }

  design
}

fn with_one_more(kind: Str, name: Str) -> Design {
  var design = named_design()
  if kind == "mode" {
    design.put_mode(design.unused_mode_id(), name, the_map, :list)
  } else {
    design.put_command(design.unused_command_id(), Command { name })
  }

  design
}

const awkward_names: List<Text> = [
  "", " ", "\u{a0}\u{feff}", "map", "Café", " CAFÉ ", "Cafe\u{301}", "Cafe", "SÜD\u{a0}", "Sud",
  "beep", "Be ep",
]

test "Open refuses just the names that the forms do, and for the same reason" {
  set_time_limit(240s)
  (kind, place_name, opener) =
    each(("mode", "Assign", "Add a mode"), ("command", "Press counts", "Add command"))
  tab = open_tab("/")
  for name in awkward_names {
    store_design(tab, named_design())
    tab.reload()
    for target in [place_name, opener] { tab.click(target) }
    tab.type("Name", name)
    tab.click("Save")
    (is_blank, is_taken) =
      (tab.is_visible("Give it a name."), tab.is_visible("That name is taken."))

    tab.reload()
    choose_file(tab, json.encode(with_one_more(kind, name)).bytes)
    expect tab.is_visible("Replace") == not (is_blank or is_taken)
    expect tab.screen().contains("a {kind} has no name") == is_blank
    expect tab.screen().contains("a {kind}'s name is taken") == is_taken
  }
}

test "a design that's already saved in the browser loads, whatever its names" {
  design = with_one_more(each("mode", "command"), each("", "Radio", "Beep"))
  tab = open_tab("/")
  store_design(tab, design)
  tab.reload()
  expect tab.value("Name of the design") == "Names" and tab.count(css(".alert")) == 0
}

test "a file or a save from before the trip's mark opens with nothing marked" {
  old_text = json.encode(example_design())
    .replace(`,"changes_trip":true`, "")
    .replace(`,"changes_trip":false`, "")
  expect not old_text.contains("trip")
  tab = open_tab("/")
  expect tab.count(css(".slot .trip")) == 1
  if each(true, false) {
    choose_file(tab, old_text.bytes)
    tab.click("Replace")
  } else {
    store_text(tab, old_text)
    tab.reload()
  }

  expect tab.count(css(".slot .trip")) == 0 and tab.is_visible("6 findings")
  tab.click("Download")
  expect not tab.downloads()[0].text().contains(`"changes_trip":true`)
}

test "a file is refused if a task's name is blank or taken" {
  (name, notice) = each((" ", "a task has no name"), ("park ", "a task's name is taken: “park”"))
  var design = named_design()
  for each_name in ["Park", name] {
    design.put_task(design.unused_task_id(), Task { name: each_name, steps: [CommandId(0)] })
  }

  tab = open_tab("/")
  choose_file(tab, json.encode(design).bytes)
  expect tab.is_visible("In that file, {notice}. Nothing was changed.") and tab.is_disabled("Undo")
}

test "a file has the tasks and the times, and emptying the slots keeps them" {
  tab = open_tab("/")
  tab.click("Tasks")
  set_time(tab, "Hold", "2.5")
  for target in ["Edit task Skip the tolls", "Remove step 2", "Save", "Download"] {
    tab.click(target)
  }

  other = open_tab("/", browser: "colleague")
  choose_file(other, tab.downloads()[0].body)
  for target in [
    "Replace",
    "New",
    "These modes and commands, with empty slots",
    "Replace",
    "Tasks",
  ] {
    other.click(target)
  }

  expect task_outlines(other) == task_outlines(tab)
    and task_outlines(other)[1] == "From Map: Avoid tolls"
  expect shown_times(other) == ["1.0", "2.5", "0.5", "1.2", "12.0"]
}

test "a file or a save from before tasks opens with none, and the first times" {
  old_text = `{"name":"Old","urgent_limit":2,"modes":[[0,{"name":"Map"}]],"commands":[]}`
  tab = open_tab("/")
  tab.click("Tasks")
  set_time(tab, "Hold", "2.5")
  if each(true, false) {
    choose_file(tab, old_text.bytes)
    tab.click("Replace")
  } else {
    store_text(tab, old_text)
  }

  expect tab.value("Name of the design") == "Old" and tab.is_visible("There are no tasks.")
  expect shown_times(tab) == first_times
}

test "a file is refused if a task or a time in it is out of bounds, or refers to nothing" {
  text = json.encode(example_design())
  (good, bad) = each((`[33,0]`, `[]`), (`[33,0]`, `[33,40]`), (`"limit":12.0`, `"limit":9.25`))
  expect text.contains(good)
  tab = open_tab("/")
  choose_file(tab, text.replace(good, bad).bytes)
  expect tab.is_visible("That file isn't a design from this page, so nothing was changed.")
}

test "Open ignores fields that it doesn't know, so a misspelled switch is off" {
  set_time_limit(120s)
  tab = open_tab("/")
  tab.click("Download")
  settings = `"name":"Open settings","effect":{"opens":8},`
  text = tab.downloads()[0]
    .text()
    .replace(`{"name":"Touring`, `{"author":"Ada","name":"Touring`)
    .replace("{settings}\"is_locked\"", "{settings}\"is_lockd\"")
  expect text.contains("author") and text.contains("is_lockd")
  choose_file(tab, text.bytes)
  tab.click("Replace")
  expect tab.is_visible("5 findings") and not tab.is_visible("Night colors is behind a locked step")
  expect look_up_counts(tab, "Night colors") == ["3", "3", "3", "Menu", "Hold Knob", "OK"]
}
