import test_tabs { css, open_tab, wait }

with test_tabs

test "a short press and a turn each open their own slot" {
  tab = open_tab("/")
  tab.click("Star button")
  expect tab.texts(css("dialog h2")) == ["Star in Map"]
  tab.click("Cancel")
  tab.click("Turn left")
  expect tab.texts(css("dialog h2")) == ["Turn left in Map"]
}

test "a hold opens the long press's slot, which stays open when the button is let go" {
  tab = open_tab("/")
  tab.point_at("Star button", 20, 20)
  tab.pointer_down()
  wait(600ms)
  tab.pointer_up()
  expect tab.texts(css("dialog h2")) == ["Hold Star in Map"]
  tab.click("Cancel")
  tab.press_in("Star button", "enter")
  expect tab.texts(css("dialog h2")) == ["Star in Map"]
}

test "sliding off a button is neither a press nor a hold" {
  tab = open_tab("/")
  tab.point_at("Star button", 20, 20)
  tab.pointer_down()
  tab.point_at("OK button", 20, 20)
  wait(600ms)
  tab.pointer_up()
  expect tab.count(css("dialog")) == 0
}

test "a double click opens a slot, and doesn't pick the command that appears under it" {
  tab = open_tab("/")
  tab.resize(1366, 800)
  tab.double_click("Back button")
  expect tab.texts(css("dialog h2")) == ["Back in Map"]
}

test "a finger's hold opens the long press's slot, and lifting it picks nothing" {
  tab = test_tabs.open_blank_tab()
  tab.add_touch_screen()
  tab.resize(390, 800)
  tab.visit("/")
  tab.finger_down("Star button", 10, 10)
  wait(600ms)
  tab.finger_up()
  expect tab.texts(css("dialog h2")) == ["Hold Star in Map"]
}

test "every control on the wheel gives its own input" {
  tab = open_tab("/")
  tab.click("Test drive")
  var used: List<Text> = ["Turn left", "Turn right"]
  for turn in used { tab.click(turn) }
  for name in ["Map", "Menu", "Voice", "Star", "Back", "OK", "Knob"] {
    tab.point_at("{name} button", 15, 15)
    for time in [100ms, 600ms] {
      tab.pointer_down()
      wait(time)
      tab.pointer_up()
    }

    used.append([name, "Hold {name}"])
  }

  expect tab.texts(css(".trail strong")) == List.filled_by(16, i => "{i + 1}. {used[i]}")
}
