import test_tabs { css }
import ../helpers {
  first_times, open_tasks, search_counts, set_time, shown_times, task_ways, tolls_way,
}

with test_tabs

test "each time has its own field, and its own part in a task's time" {
  tab = open_tasks()
  expect shown_times(tab) == first_times
  for (label, text) in [
    ("Short press", "1.1"), ("Hold", "2"), ("Click of the knob", "0.3"),
    ("Reading a new screen", "10"), ("Driving limit", "60"),
  ] {
    set_time(tab, label, text)
  }

  tab.reload()
  tab.click("Tasks")
  expect shown_times(tab) == ["1.1", "2.0", "0.3", "10.0", "60.0"]

  // That's five short presses, a hold, a click and five new screens.
  expect task_ways(tab)[4].starts_with("57.8 s, 7 presses")
}

test "a time that's out of bounds, or finer than a tenth, is refused" {
  tab = open_tasks()
  set_time(tab, "Driving limit", each("0", "9.25", "60.1", ""))
  expect tab.is_visible("Not changed. Give 0.1 to 60.0, in tenths.")
  expect shown_times(tab) == first_times and tab.is_disabled("Undo")
  set_time(tab, "Driving limit", "9.3")
  expect tab.count(css(".times .danger")) == 0 and tab.value("Driving limit") == "9.3"
}

test "of equally quick ways the one with the fewest presses is shown, and no count changes" {
  tab = open_tasks()
  set_time(tab, "Hold", "4.9")
  expect task_ways(tab)[2..4] == List.filled(2, "11.5 s, 4 presses Hold OK Knob Star Map")
  set_time(tab, "Hold", "5.0")
  expect task_ways(tab)[2..4] == List.filled(2, "11.5 s, 6 presses OK Turn left OK Knob Star Map")

  for _ in 0..2 { tab.click("Undo") }
  expect shown_times(tab) == first_times and task_ways(tab)[3] == tolls_way
  for _ in 0..2 { tab.click("Redo") }
  search_counts(tab, "tolls")
  expect tab.texts(css(".figure"))[..2] == ["3", "3"]
}

test "a time that's been typed outlasts a reload, even without Enter" {
  tab = open_tasks()
  tab.type("Hold", "2.4")
  tab.reload()
  tab.click("Tasks")
  expect tab.value("Hold") == "2.4"
}

test "two tabs that each set a time keep both" {
  (one, other) = (open_tasks(), open_tasks())
  one.type("Hold", "2.4")
  set_time(other, "Driving limit", "15")
  one.press("enter")
  for tab in [one, other] {
    expect shown_times(tab) == ["1.0", "2.4", "0.5", "1.2", "15.0"]
  }
}
