import test_tabs { css, open_tab }

with test_tabs

const field = "Name of the design"

test "a name that's been typed outlasts a reload, even without Enter" {
  tab = open_tab("/")
  tab.type(field, "Coupé")
  tab.reload()
  expect tab.value(field) == "Coupé"
}

test "the name's field keeps the focus after Enter, and follows Undo" {
  tab = open_tab("/")
  tab.type(field, "Coupé")
  tab.press("enter")
  expect tab.is_focused(field)
  tab.click("Undo")
  expect tab.value(field) == "Touring wheel, draft 3" and tab.is_disabled("Undo")
}

type Leaving = reload | close | hide | print | tab_key

test "however the field is left, its name is saved and printed" {
  tab = open_tab("/")
  tab.type(field, " Coupé ")
  match each(Leaving.reload, :close, :hide, :print, :tab_key) {
    :reload => tab.reload()
    :close => tab.close()
    :hide => tab.hide()
    :print => {
      tab.set_printing(true)
      expect tab.texts(css(".printout h1")) == ["Coupé"]
      tab.set_printing(false)
    }
    :tab_key => tab.press("tab")
  }

  expect open_tab("/").value(field) == "Coupé"
}

test "leaving the page saves nothing if no name was typed" {
  tab = open_tab("/")
  tab.hide()
  tab.show()
  tab.reload()
  expect tab.stored(:local, "design") is none
}
