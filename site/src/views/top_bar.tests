import test_tabs { css, open_tab }
import ../helpers { store_design, store_text, stored_text }
import ../rules/design { Design }

with test_tabs

const field = "Name of the design"

test "a name that's been typed outlasts a reload, even without Enter" {
  tab = open_tab("/")
  tab.type(field, "Coupé")
  tab.reload()
  expect tab.value(field) == "Coupé"
}

test "the name's field keeps the focus after Enter, and follows Undo" {
  tab = open_tab("/")
  tab.type(field, "Coupé")
  tab.press("enter")
  expect tab.is_focused(field)
  tab.click("Undo")
  expect tab.value(field) == "Touring wheel, draft 3" and tab.is_disabled("Undo")
}

type Leaving = reload | close | hide | print | tab_key

test "however the field is left, its name is saved and printed" {
  tab = open_tab("/")
  tab.type(field, " Coupé ")
  match each(Leaving.reload, :close, :hide, :print, :tab_key) {
    :reload => tab.reload()
    :close => tab.close()
    :hide => tab.hide()
    :print => {
      tab.set_printing(true)
      expect tab.texts(css(".printout h1")) == ["Coupé"]
      tab.set_printing(false)
    }
    :tab_key => tab.press("tab")
  }

  expect open_tab("/").value(field) == "Coupé"
}

test "leaving the page saves nothing if no name was typed" {
  tab = open_tab("/")
  tab.hide()
  tab.show()
  tab.reload()
  expect stored_text(tab) is none
}

const rescue = "Download the saved text"

test "the warning about an unreadable design downloads the saved text, unchanged" {
  text = each("damaged", "", "\u{feff} \{\"name\": \"Coupé\",\r\n\n")
  tab = open_tab("/")
  expect not tab.is_visible(rescue)
  tab.store(:local, "design.unread", "from an earlier mishap")
  store_text(tab, text)
  tab.reload()
  tab.click(rescue)
  expect tab.downloads().map(file => copy file.body) == [concat([text])]
  expect stored_text(tab) == text and tab.is_visible("6 findings")
}

test "it's still that text if a save failed, or if this tab missed another's" {
  tab = open_tab("/")
  store_text(tab, "damaged")
  tab.set_storage_full(true)
  tab.click("Apply fix")
  tab.click(rescue)

  tab.set_storage_full(false)
  tab.reload()
  tab.store(:local, "design.unread", "damaged", is_heard: false)
  store_design(tab, Design("Theirs"), is_heard: false)
  tab.click(rescue)
  expect tab.downloads().map(file => file.text()) == ["damaged", "damaged"]
}
