// Reads back every count, way and flag that the page draws, and compares it with the plain model's.
// In the example, the parked and driving ways mostly agree, which would hide a view's mix-up.
import test_tabs { BrowserTab, css, open_tab }
import ./helpers { finding_titles, store_design }
import ./rules/controls { Control, Input }
import ./rules/design { CommandId, Design, ModeId, Situation, Task, the_map }
import ./rules/model { Goal, fewest, timed_design }
import ./rules/review { Finding }

// The first test says what these were picked for.
const seeds: List<u32> = [112, 178, 225, 288]

fn has_detour(design: Design, from: ModeId, goal: Goal) -> Bool {
  fewest(design, :driving, from, goal) is some(presses)
    and fewest(design, :parked, from, goal) != presses
}

fn is_warned(design: Design, from: ModeId, goal: Goal) -> Bool {
  not warned_of(design, :driving, from, goal).is_empty()
}

fn best(design: Design, situation: Situation, task: Task) -> (Int, Int)? {
  model.quickest(design, situation, task, task.steps.size)
}

fn is_slower_driving(design: Design, task: Task) -> Bool {
  best(design, :driving, task) is some(cost) and best(design, :parked, task) != cost
}

test "between them, the designs have each case that a view could get wrong" {
  designs = seeds.map(timed_design)
  expect designs.any(it => it.commands.any((id, _) => has_detour(it, the_map, :command(id))))
  expect designs.any(it => it.modes.any((id, _) => has_detour(it, the_map, :mode(id))))
  expect designs.any(it => it.modes.any((id, _) => has_detour(it, id, :mode(the_map))))
  expect designs.any(it => it.commands.any((id, _) => is_warned(it, the_map, :command(id))))
  expect designs.any(it => it.modes.any((id, _) => is_warned(it, the_map, :mode(id))))
  expect designs.any(it => it.modes.any((id, _) => is_warned(it, id, :mode(the_map))))
  expect designs.any(it => it.urgent_limit != 2)
  found = designs.flat_map(model.findings)
  expect found.any(it => it is :trap(_)) and found.any(it => it is :driving_trap(_))
  expect found.any(it => it is :costly_exit(_)) and found.any(it => it is :costly_way(_))
  expect found.any(it => it is :odd(_, _)) and found.any(it => it is :moved(_, _))
  expect found.any(it => it is :buried(_)) and found.any(it => it is :behind_lock(_))
  expect found.any(it => it is :never_opened(_)) and found.has(:unassigned)
  expect found.any(it => it is :impossible(_)) and found.any(it => it is :undrivable(_))
  expect found.any(it => it is :too_slow(_))
  expect designs.any(it => it.tasks.any((_, task) => is_slower_driving(it, task)))
}

fn open_on(design: Design, view_name: Str) -> BrowserTab {
  tab = open_tab("/")
  store_design(tab, design)
  tab.click(view_name)
  tab
}

fn sample() -> Design { timed_design(seeds[each(0..seeds.size)]) }

fn in_words(presses: Int) -> Text {
  if presses == 1 { "1 press" } else { "{presses} presses" }
}

fn figure(design: Design, situation: Situation, command: CommandId, presses: Int?) -> Text {
  if situation == :driving and design.commands[command].is_locked { return "Locked" }
  presses.map(number => "{number}") else "No way"
}

fn figures(design: Design, from: ModeId, command: CommandId) -> List<Text> {
  Situation.all.map(it => figure(design, it, command, fewest(design, it, from, :command(command))))
}

fn labels(design: Design, situation: Situation, from: ModeId, goal: Goal) -> List<Text> {
  way = model.chosen_way(design, situation, from, goal) else panic("there's no way")
  way.map(input => Text(input.label))
}

// The names that the model's way has in its warning.
fn warned_of(design: Design, situation: Situation, from: ModeId, goal: Goal) -> List<Text> {
  way = model.chosen_way(design, situation, from, goal) else return []
  marked = model.marked_on(design, situation, from, goal, way) else panic("it's a way")
  Set.of(marked).keys().map(id => copy design.commands[id].name)
}

// Follows a way as it's written, such as "OK → Hold Knob", and expects that no press is refused.
// After it there has to be just the mark, and then any warning that's due.
fn expect_shortest(
  design: Design,
  situation: Situation,
  from: ModeId,
  goal: Goal,
  text: Str,
  mark: Str = "",
) {
  names = warned_of(design, situation, from, goal)
  ending = if names.is_empty() { Text(mark) } else { "{mark} changes the trip: {names.join(", ")}" }
  way = text.strip_suffix(ending) else panic("{text} doesn't end with {ending}")
  expect way.replace(" → ", " ") == labels(design, situation, from, goal).join(" ")

  var rest = "{way.replace(" → ", " ")} ", mode = from, presses = 0, has_arrived = false
  while not rest.is_empty() {
    input =
      Input.all.first_where(it => rest.starts_with("{it.label} ")) else panic("not a way: {way}")
    (command, next) = model.press(design, situation, mode, input) else panic("{way} is refused")
    rest = Text(rest.strip_prefix("{input.label} ") else "")
    (mode, presses) = (next, presses + 1)
    has_arrived = goal == :command(command) or goal == :mode(next)
  }

  expect has_arrived and fewest(design, situation, from, goal) == presses
}

fn expect_directions(design: Design, from: ModeId, command: CommandId, way: Str, mark: Str) {
  goal = Goal.command(command)
  if fewest(design, :driving, from, goal) is not none {
    expect_shortest(design, :driving, from, goal, way)
  } else if fewest(design, :parked, from, goal) is not none {
    expect_shortest(design, :parked, from, goal, way, mark: mark)
  } else {
    expect way == ""
  }
}

test "the printed sheet's counts, ways and ways back are true" with test_tabs {
  design = sample()
  tab = open_on(design, "Print")
  cells = tab.texts(css(".paper .press-counts td"))
  expect cells.size == 4 * design.commands.size
  for row, id in design.commands.keys() {
    expect cells[4 * row..4 * row + 3]
      == [copy design.commands[id].name] + figures(design, the_map, id)
    expect_directions(design, the_map, id, cells[4 * row + 3], " (parked only)")
  }

  expect tab.texts(css(".paper .exit"))[1..] == ways_back(design)
}

fn way_back(design: Design, situation: Situation, mode: ModeId) -> Text {
  presses = fewest(design, situation, mode, :mode(the_map)) else return "NO WAY {situation.name}"
  names = warned_of(design, situation, mode, :mode(the_map))
  warning = if names.is_empty() { "" } else { " (changes the trip: {names.join(", ")})" }
  "{in_words(presses)} {situation.name}{warning}"
}

fn ways_back(design: Design) -> List<Text> {
  design.modes.keys()[1..].map(mode => {
    "Back to the map: {way_back(design, :parked, mode)}, {way_back(design, :driving, mode)}"
  })
}

// Here many ways back change the trip, some more than once, and some only while driving.
test "a way back on the sheet has a warning exactly when it changes the trip" with test_tabs {
  set_time_limit(120s)
  tab = open_on(Design("Blank"), "Print")
  for seed in 0..30 {
    design = model.crowded_design(u32(seed))
    store_design(tab, design)
    expect tab.texts(css(".paper .exit"))[1..] == ways_back(design)
  }
}

fn bar(design: Design, situation: Situation, from: ModeId) -> List<Text> {
  column = design.commands.map((id, _) => copy figures(design, from, id)[Int(situation)])
  depths = List.filled_by(design.modes.size, i => "{i + 1}") + ["Locked", "No way"]
  depths.filter(depth => column.has(depth)).map(depth => {
    "{depth.to_int().map(in_words) else depth}: {column.count(it => it == depth)}"
  })
}

test "the table and the bars are true from every mode" with test_tabs {
  set_time_limit(120s)
  design = sample()
  tab = open_on(design, "Press counts")
  for from, mode in design.modes {
    tab.type("Count from", mode.name)
    expect tab.texts(css(".figure")) == design.commands.keys().flat_map(id => {
      figures(design, from, id) + [figure(design, :driving, id, model.worst(design, id))]
    })

    cells = tab.texts(css(".counts td"))
    for row, id in design.commands.keys() {
      expect cells[6 * row + 3].contains("Buried") == model.findings(design).has(:buried(id))
      expect_directions(design, from, id, cells[6 * row + 4], " parked only")
    }

    for situation in Situation.all {
      expect tab.texts(css(".spread-{situation.name} > span")) == bar(design, situation, from)
    }
  }
}

test "each column of counts sorts from the nearest to those with no way" with test_tabs {
  set_time_limit(120s)
  design = sample()
  tab = open_on(design, "Press counts")
  for column, heading in ["Parked", "Driving", "Worst case"] {
    tab.click(css("th button", text: heading))
    shown = tab.texts(css(".figure"))
    order = List.filled_by(design.commands.size, row => copy shown[3 * row + column])

    // These counts have one digit, so text sorts as they should: "1", "2", "Locked", "No way".
    expect order == order.sorted()
  }
}

test "each mode's ways in and out are true, and just the traps are marked" with test_tabs {
  design = sample()
  tab = open_on(design, "Assign")
  traps = design.modes.filter((id, _) => fewest(design, :driving, id, :mode(the_map)) is none)
  expect tab.texts(css(".trapped")) == traps.map((_, mode) => copy mode.name)
  expect tab.count(css(".trap-dot")) == traps.size
  for id, mode in design.modes {
    if id == the_map { continue }
    tab.click(css("[role=tab]", text: mode.name))
    lines = tab.texts(css(".ways p"))
    for i, (from, to) in [(the_map, id), (id, the_map)] {
      for situation in Situation.all {
        way = lines[2 * i + Int(situation)].strip_prefix("{situation.label} ")
          else panic("it has no label")
        if fewest(design, situation, from, :mode(to)) is none {
          expect way == "No way"
        } else {
          expect_shortest(design, situation, from, :mode(to), way)
        }
      }
    }
  }
}

test "the tree has each mode once, at its depth, with its way back" with test_tabs {
  design = sample()
  tab = open_on(design, "Mode tree")
  for situation in Situation.all {
    tab.click(situation.label)
    (names, ways_back) = (tab.texts(css(".mode-name")), tab.texts(css(".way-back")))
    expect names.size == design.modes.size
    for id, mode in design.modes {
      expect ways_back[names.find(mode.name) else panic("{mode.name} isn't drawn")]
        == match fewest(design, situation, id, :mode(the_map)) {
          none => "No way back"
          some(0) => "Start"
          some(presses) => "{in_words(presses)} back"
        }

      level = match fewest(design, situation, the_map, :mode(id))
          else fewest(design, :parked, the_map, :mode(id)) {
        some(depth) => ".stage > .subtree{" > ul > li > .subtree".repeat(depth)}"
        none => ".strays"
      }

      expect tab.texts(css("{level} > .node .mode-name")).has(mode.name)
    }
  }
}

fn title(design: Design, finding: Finding) -> Text {
  match finding {
    :trap(mode) => "{design.modes[mode].name} has no way back to the map"
    :driving_trap(mode) => "{design.modes[mode].name} has no way back while driving"
    :costly_exit(mode) => "{design.modes[mode].name} has no way back without changing the trip"
    :buried(command) => "{design.commands[command].name} is urgent, but too far away"
    :costly_way(command) =>
      "{design.commands[command].name} is urgent, but getting to it changes the trip"
    :impossible(task) => "{design.tasks[task].name} can't be done"
    :undrivable(task) => "{design.tasks[task].name} can't be done while driving"
    :too_slow(task) => "{design.tasks[task].name} takes too long while driving"
    :odd(mode, input) => "{input.label} does something else in {design.modes[mode].name}"
    :moved(id, input) => {
      mode = design.modes[id]
      "{design.commands[mode.slots[input].command].name} moves in {mode.name}"
    }
    :behind_lock(command) => "{design.commands[command].name} is behind a locked step"
    :never_opened(mode) => "{design.modes[mode].name} can't be opened"
    :unassigned => {
      left = design.commands.count((id, _) => model.home(design, id) is none)
      if left == 1 { "1 command is on no slot" } else { "{left} commands are on no slot" }
    }
  }
}

test "the panel and the sheet name every finding" with test_tabs {
  design = sample()
  tab = open_on(design, "Print")
  titles = model.findings(design).map(finding => title(design, finding))
  expect finding_titles(tab) == titles
  expect tab.texts(css(".paper .noted strong")) == titles.map(text => "{text}.")
  expect tab.count(css(".all-clear")) == 0
  expect tab.has_text(css(".paper .legend"), "within {in_words(design.urgent_limit)}")
}

test "the sheet has each slot's command, its marks and where it leads" with test_tabs {
  design = sample()
  tab = open_on(design, "Print")
  for control in Control.all {
    var lines = List<Text>(), locks = 0, urgent = 0, trips = 0
    for id, _ in design.modes {
      for input in control.inputs() {
        (ran, next) = model.press(design, :parked, id, input) else {
          lines.push("{input.gesture.label} –")
          continue
        }

        command = design.commands[ran]
        target = if next == id { "" } else { " → {design.modes[next].name}" }
        lines.push("{input.gesture.label} {command.name}{target}")
        locks += Int(command.is_locked)
        urgent += Int(command.is_urgent)
        trips += Int(command.changes_trip)
      }
    }

    box = ".paper .box-{control.name}"
    expect tab.texts(css("{box} p")) == lines
    expect tab.count(css("{box} .locked")) == locks and tab.count(css("{box} .urgent")) == urgent
    expect tab.count(css("{box} .trip")) == trips
  }
}

test "a test drive's goal has its true count, and Show me takes no more presses" with test_tabs {
  set_time_limit(120s)
  design = sample()
  situation = each(Situation.parked, :driving)
  tab = open_on(design, "Test drive")
  tab.click(situation.label)
  for id, command in design.commands {
    tab.click("Start over")
    tab.type("Goal", command.name)
    presses = fewest(design, situation, the_map, :command(id)) else {
      expect tab.is_disabled("Show me") and tab.has_text(css(".verdict"), "There's no way")
      continue
    }

    expect tab.has_text(css(".verdict"), "is {in_words(presses)} from Mode 0.")
    tab.click("Show me")
    test_tabs.wait(10s)
    expect tab.count(css(".trail li")) == presses and tab.count(css(".refused")) == 0
    expect tab.texts(css(".trail strong")).map(step => Text(step.cut(' ').1 else ""))
      == labels(design, situation, the_map, :command(id))
    expect tab.has_text(css(".verdict"), "There's no shorter way.")

    showing = tab.texts(css(".mode-name"))
    is_stuck = design.modes.any(
      (at, mode) => showing.has(mode.name) and fewest(design, situation, at, :mode(the_map)) is none
    )
    expect tab.has_text(css(".verdict"), "You're trapped") == is_stuck
  }
}

fn in_seconds(tenths: Int) -> Text { "{(F64(tenths) / 10.0).to_fixed(1)} s" }

test "the tab and the sheet have a quickest way through each task, or none" with test_tabs {
  design = sample()
  tab = open_on(design, each("Tasks", "Print"))
  cells = tab.texts(css("main .quickest"))
  expect cells.size == 2 * design.tasks.size
  var keys = tab.texts(css("main .quickest kbd"))
  for row, task in design.tasks.values() {
    for situation in Situation.all {
      cell = cells[2 * row + Int(situation)]
      (time, count) = best(design, situation, task) else {
        expect cell == "No way"
        continue
      }

      expect cell == "{in_seconds(time)}, {in_words(count)} {keys[..count].join(" ")}"
      way = keys[..count].filter_map(key => Input.all.first_where(it => it.label == key))
      expect model.follow(design, situation, task, way) == time
      keys.remove_range(0, count)
    }
  }
}

test "a task's finding gives the step that stops it, or a driver's time" with test_tabs {
  design = sample()
  notes = open_on(design, "Print").texts(css(".paper .noted"))
  for at, finding in model.findings(design) {
    if finding is :too_slow(id) {
      (time, _) = best(design, :driving, design.tasks[id]) else panic("a driver can do it")
      expect notes[at].contains(
        "It takes {in_seconds(time)}, and the limit is {in_seconds(design.times.limit.units)}."
      )
    } else if finding is :impossible(id) | :undrivable(id) {
      situation: Situation = if finding is :impossible(_) { :parked } else { :driving }
      number = model.blocked_step(design, situation, design.tasks[id]) else panic("it's blocked")
      name =
        design.tasks[id].steps[number - 1].map(it => copy design.commands[it].name) else "a gap"
      expect notes[at].contains("step {number}, {name}")
    }
  }
}

test "Show me takes a task's true quickest time" with test_tabs {
  set_time_limit(120s)
  design = sample()
  tab = open_on(design, "Test drive")
  for _, task in design.tasks {
    tab.type("Goal", task.name)
    for situation in Situation.all {
      tab.click(situation.label)
      expect tab.texts(css(".mode-name")) == [design.modes[task.start].name]
      (time, count) = best(design, situation, task) else {
        expect tab.is_disabled("Show me")
          and tab.has_text(css(".verdict"), "There's no way through")
        continue
      }

      tab.click("Show me")
      test_tabs.wait(30s)
      expect tab.count(css(".trail li")) == count and tab.count(css(".refused")) == 0
      expect tab.has_text(css(".verdict"), "took {in_seconds(time)}. There's no quicker way.")
    }
  }
}
