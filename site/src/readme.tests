// README.md's walk through the example, click by click. Change the two together.
import test_tabs { css, open_tab, wait }
import ./helpers { finding_titles, look_up_counts }

test "the README's walk-through runs as it's shown" with test_tabs {
  set_time_limit(120s)
  tab = open_tab("/")
  title = "Cancel route is urgent, but too far away"

  // Read a finding.
  expect tab.is_visible("6 findings")
  tab.click(css(".title", text: title))
  expect tab.texts(css(".detail")) == [
    "The limit while driving is 2 presses. It takes 3 from Map, Results. It takes 4 from Search, Main menu, Traffic.",
  ]

  // Look at its command's counts.
  expect look_up_counts(tab, "Cancel") == ["3", "3", "4", "Hold OK", "Knob", "Hold Back"]
  expect tab.texts(css(".buried")) == ["Buried"]

  // Apply the fix.
  expect tab.texts(css(".advice")) == ["Put “Cancel route” on Hold Back in Map."]
  tab.click("Apply fix")
  expect tab.is_visible("5 findings") and not finding_titles(tab).has(title)
  expect tab.texts(css(".figure, .buried, .counts kbd")) == ["1", "1", "2", "Hold Back"]

  // Try it on the wheel.
  for target in ["Test drive", "Menu button"] { tab.click(target) }
  expect tab.texts(css("[aria-pressed=true], .mode-name")) == ["Driving", "Main menu"]
  tab.type("Goal", "Cancel route")
  expect tab.is_visible("Cancel route is 2 presses from Main menu. Can you find it?")
  tab.click("Map button")
  tab.point_at("Back button", 15, 15)
  tab.pointer_down()
  wait(600ms)
  tab.pointer_up()
  expect tab.is_visible("Reached Cancel route in 2 presses. There's no shorter way.")

  // Print.
  for target in ["Print", "Print the mapping"] { tab.click(target) }
  tab.set_printing(true)
  expect tab.texts(css(".on-paper .box-back p"))[1] == "Hold Cancel route"
  expect tab.texts(css(".on-paper .press-counts td"))[24..28]
    == ["Cancel route", "1", "1", "Hold Back"]
  expect tab.count(css(".on-paper .noted")) == 5
}
