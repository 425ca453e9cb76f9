import test_tabs { css, open_tab, wait }

with test_tabs

test "the notice of the first fix leaves the limit's buttons clear in a low window" {
  tab = open_tab("/")
  tab.resize(1280, 600)
  tab.click("Apply fix")
  wait(1s)
  for button in ["Lower the limit", "Raise the limit"] {
    expect not tab.bounding_box(css(".toast")).overlaps(tab.bounding_box(button))
  }
}

// The buttons can be at any height, by the window's size, the findings above them and the
// scrolling. So a notice is sure to leave them clear only if it's wholly to one side.
test "at any width, every kind of notice keeps to the side of the limit's buttons" {
  set_time_limit(120s)
  tab = open_tab("/")
  tab.click("Edit this mode")
  tab.type("Name", "W".repeat(40))
  for target in ["Save", css(".title", text: "Cancel route is urgent, but too far away")] {
    tab.click(target)
  }

  tab.set_storage_full(true)
  tab.click("Apply fix")
  wait(1s)
  var covered = List<(Int, Text)>()
  for width in [320, 390, 600, 640, 959, 960, 1280, 1600, 2560] {
    tab.resize(width, 600)
    edge = tab.bounding_box("Lower the limit").x
    for kind in [".toast", "#notices"] {
      if tab.bounding_boxes(css(kind)).any(box => box.x < 0.0 or box.x + box.width > edge) {
        covered.push((width, kind))
      }
    }
  }

  expect covered == []
}
