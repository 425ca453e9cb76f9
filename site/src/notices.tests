import test_tabs { BrowserTab, css, open_tab, wait }

with test_tabs

test "the notice of the first fix leaves the limit's buttons clear in a low window" {
  tab = open_tab("/")
  tab.resize(1280, 600)
  tab.click("Apply fix")
  wait(1s)
  for button in ["Lower the limit", "Raise the limit"] {
    expect not tab.bounding_box(css(".toast")).overlaps(tab.bounding_box(button))
  }
}
