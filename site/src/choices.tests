// Wherever the page remembers a mode or a command, the choice stays with that very one. It never
// passes to another that gets its id, however that comes about.
import json
import test_tabs { BrowserTab, css, open_tab }
import ./helpers { choose_file, store_design, stored_design }
import ./rules/design { Command, CommandId, Design, Effect, ModeId, Task, TaskId, the_map }
import ./rules/example { example_design }
import ./rules/small { mute, search, sound_design }
import ./state/place { Tab }

const mode = ModeId(4)
const opener = CommandId(8)

// The newest mode and the newest command both have this name, and the one opens the other.
fn design_with(name: Str) -> Design {
  var design = sound_design()
  design.put_mode(mode, name, the_map, :list)
  design.put_command(opener, Command { name, effect: :opens(mode) })
  design.assign(the_map, :star, opener)
  design
}

table Chooser | home: Tab {
  goal        | :drive
  start       | :drive
  assign_tab  | :assign
  count_from  | :counts
}

fn Chooser.choose(self, tab: BrowserTab, name: Str) {
  match self {
    :goal => {
      tab.click("Test drive")
      tab.type("Goal", name)
    }
    :start => for target in ["Test drive", "Star button", "Parked"] { tab.click(target) }
    :assign_tab => tab.click(css("[role=tab]", text: name))
    :count_from => {
      tab.click("Press counts")
      tab.type("Count from", name)
    }
  }
}

// It has the mode or the command with that id, and not the map or no goal.
fn Chooser.has_choice(self, tab: BrowserTab) -> Bool {
  match self {
    :goal => tab.value("Goal") != ""
    :start | :assign_tab => tab.texts(css(".mode-name")) != ["Map"]
    :count_from => tab.value("Count from") != "0"
  }
}

table Story         | keeps_choice: Bool {
  renamed           | true
  deleted_and_back  | true
  replaced_and_back | true
  deleted_then_new  | false
  replaced          | false
}

// Each design that's saved in turn, after design_with("Radio").
fn Story.saves(self) -> List<Design> {
  var renamed_mode = design_with("Radio")
  renamed_mode.put_mode(mode, "Music", the_map, :list)
  match self {
    :renamed => [renamed_mode, design_with("Music")]
    :deleted_and_back => [sound_design(), design_with("Radio")]
    :replaced_and_back => [design_with("Phone"), design_with("Radio")]
    :deleted_then_new => [sound_design(), design_with("Phone")]
    :replaced => [design_with("Phone")]
  }
}

test "a choice stays with what was chosen, and never passes to another" with test_tabs {
  set_time_limit(240s)
  tab = open_tab("/")
  var wrong = List<(Chooser, Story)>()
  for chooser in Chooser.all {
    for story in Story.all {
      store_design(tab, design_with("Radio"))
      tab.reload()
      chooser.choose(tab, "Radio")
      expect chooser.has_choice(tab)
      for design in story.saves() { store_design(tab, design) }
      if chooser.has_choice(tab) != story.keeps_choice { wrong.push((chooser, story)) }
    }
  }

  expect wrong == []
}

test "it's the same if the changes come while another view is showing" with test_tabs {
  set_time_limit(240s)
  tab = open_tab("/")
  var wrong = List<(Chooser, Story)>()
  for chooser in Chooser.all {
    others = Tab.all.filter(it => it != chooser.home)
    for story in Story.all {
      store_design(tab, design_with("Radio"))
      tab.reload()
      chooser.choose(tab, "Radio")
      tab.click(others[Int(story)].label)
      for design in story.saves() { store_design(tab, design) }
      tab.click(chooser.home.label)
      if chooser.has_choice(tab) != story.keeps_choice { wrong.push((chooser, story)) }
    }
  }

  expect wrong == []
}

test "nor does a choice in an open form pass to a new mode" with test_tabs {
  set_time_limit(120s)
  (place_name, opener_name, field, choice) = each(
    ("Assign", "Add a mode", "Going back leads to", "Radio"),
    ("Press counts", "Add command", "On the screen, it", "Opens Radio"),
  )
  tab = open_tab("/")
  store_design(tab, design_with("Radio"))
  for target in [place_name, opener_name] { tab.click(target) }
  tab.type(field, choice)
  expect tab.value(field) != "0"
  for design in Story.deleted_then_new.saves() { store_design(tab, design) }
  expect tab.value(field) == "0"
}

// Each form's field in which a mode is chosen.
table Field   | tab: Str       | opener: Str        | label: Str            | choice: Str {
  new_command | "Press counts" | "Add command"      | "On the screen, it"   | "Opens Radio"
  command     | "Press counts" | "Edit Mute"        | "On the screen, it"   | "Opens Radio"
  new_mode    | "Assign"       | "Add a mode"       | "Going back leads to" | "Radio"
  mode        | "Assign"       | "Edit this mode"   | "Going back leads to" | "Radio"
  task        | "Tasks"        | "Edit task Errand" | "Starting mode"       | "Radio"
}

fn with_errand(take design: Design, start: ModeId = the_map) -> Design {
  design.put_task(TaskId(0), Task { name: "Errand", start, steps: [mute] })
  design
}

fn Field.open(self, tab: BrowserTab) {
  store_design(tab, with_errand(design_with("Radio")))
  tab.reload()
  for target in [css("[role=tab]", text: "Search"), Text(@tab), Text(@opener)] { tab.click(target) }
}

// The first option is "Stays put" or the map.
fn Field.has_choice(self, tab: BrowserTab) -> Bool { tab.value(@label) != "0" }

test "in any form, a chosen mode stays if it's renamed, and passes to no other" with test_tabs {
  set_time_limit(240s)
  tab = open_tab("/")
  var wrong = List<(Field, Story)>()
  for field in Field.all {
    for story in Story.all {
      field.open(tab)
      tab.type(field.label, field.choice)
      expect field.has_choice(tab)
      for design in story.saves() { store_design(tab, with_errand(design)) }
      if field.has_choice(tab) != (story == :renamed) { wrong.push((field, story)) }
    }
  }

  expect wrong == []
}

test "a form takes the new mode from another tab only if that field wasn't edited" with test_tabs {
  set_time_limit(120s)
  var theirs = with_errand(design_with("Phone"), start: mode)
  theirs.put_command(mute, Command { name: "Mute", effect: :opens(mode) })
  theirs.put_mode(search, "Search", mode, :list)
  tab = open_tab("/")
  var wrong = List<(Field, Bool)>()
  for field in [Field.command, :mode, :task] {
    for is_edited in [true, false] {
      field.open(tab)
      if is_edited { tab.type(field.label, field.choice) }
      store_design(tab, theirs)
      if field.has_choice(tab) == is_edited { wrong.push((field, is_edited)) }
    }
  }

  expect wrong == []
}

test "the map is never lost, however it's renamed" with test_tabs {
  tab = open_tab("/")
  Field.command.open(tab)
  tab.type("On the screen, it", "Opens Map")
  var theirs = design_with("Phone")
  theirs.put_mode(the_map, "Home", the_map, :map)
  store_design(tab, theirs)
  expect Field.command.has_choice(tab)
}

test "a slot's dialog stays open only for as long as its own mode is there" with test_tabs {
  set_time_limit(120s)
  tab = open_tab("/")
  var wrong = List<Story>()
  for story in Story.all {
    store_design(tab, design_with("Radio"))
    tab.reload()
    for target in [css("[role=tab]", text: "Radio"), "OK: empty"] { tab.click(target) }
    for design in story.saves() { store_design(tab, design) }
    if tab.is_visible("Empty this slot") != (story == :renamed) { wrong.push(story) }
  }

  expect wrong == []
}

test "Settings, chosen in a form, becomes Phone only by being renamed" with test_tabs {
  set_time_limit(120s)
  (traffic, settings, recenter) = (ModeId(7), ModeId(8), CommandId(9))
  var file = example_design()
  is_renamed = each(false, true)
  if not is_renamed {
    file.remove_mode(settings)
    file.urgent_limit = 3
  }

  file.put_mode(settings, "Phone", ModeId(6), :switches)
  (tab, other) = (open_tab("/"), open_tab("/"))
  (place_name, opener_name, field, choice) = each(
    ("Press counts", "Edit Recenter", "On the screen, it", "Opens Settings"),
    ("Traffic", "Edit this mode", "Going back leads to", "Settings"),
  )
  for target in [place_name, opener_name] { tab.click(target) }
  tab.type(field, choice)
  chosen = tab.value(field)
  choose_file(other, json.encode(file).bytes)
  other.click("Replace")

  // The first options are "Stays put" and Map.
  expect tab.value(field) == if is_renamed { chosen } else { "0" }
  tab.click("Save")
  stored = stored_design(tab) else panic("nothing is saved")
  if place_name == "Traffic" {
    expect stored.modes[traffic].parent == if is_renamed { settings } else { the_map }
  } else {
    expect stored.commands[recenter].effect
      == if is_renamed { Effect.opens(settings) } else { :stays }
  }
}

test "a task that's the goal stays so if it's renamed, but passes to no other" with test_tabs {
  is_renamed = each(true, false)
  var design = design_with("Radio")
  design.put_task(TaskId(0), Task { name: "Tune", steps: [opener] })
  tab = open_tab("/")
  store_design(tab, design)
  Chooser.goal.choose(tab, "Tune")
  if not is_renamed { design = design_with("Phone") }
  design.put_task(TaskId(0), Task { name: "Dial", steps: [opener] })
  store_design(tab, design)
  expect Chooser.goal.has_choice(tab) == is_renamed
}
