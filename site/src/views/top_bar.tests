import test_tabs { open_tab }

with test_tabs

const field = "Name of the design"

test "a name that's been typed outlasts a reload, even without Enter" {
  tab = open_tab("/")
  tab.type(field, "Coupé")
  tab.reload()
  expect tab.value(field) == "Coupé"
}

test "the name's field keeps the focus after Enter, and follows Undo" {
  tab = open_tab("/")
  tab.type(field, "Coupé")
  tab.press("enter")
  expect tab.is_focused(field)
  tab.click("Undo")
  expect tab.value(field) == "Touring wheel, draft 3" and tab.is_disabled("Undo")
}
