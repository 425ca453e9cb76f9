import test_tabs { css, open_tab, wait }

with test_tabs

test "a short press and a turn each open their own slot" {
  tab = open_tab("/")
  tab.click("Star button")
  expect tab.texts(css("dialog h2")) == ["Star in Map"]
  tab.click("Cancel")
  tab.click("Turn left")
  expect tab.texts(css("dialog h2")) == ["Turn left in Map"]
}

test "a hold opens the long press's slot, which stays open when the button is let go" {
  tab = open_tab("/")
  tab.point_at("Star button", 20, 20)
  tab.pointer_down()
  wait(600ms)
  tab.pointer_up()
  expect tab.texts(css("dialog h2")) == ["Hold Star in Map"]
  tab.click("Cancel")
  tab.press_in("Star button", "enter")
  expect tab.texts(css("dialog h2")) == ["Star in Map"]
}

test "sliding off a button is neither a press nor a hold" {
  tab = open_tab("/")
  tab.point_at("Star button", 20, 20)
  tab.pointer_down()
  tab.point_at("OK button", 20, 20)
  wait(600ms)
  tab.pointer_up()
  expect tab.count(css("dialog")) == 0
}
