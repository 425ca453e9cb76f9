import test_tabs { css, open_tab }

with test_tabs

test "every tab fits a phone" {
  tab = open_tab("/")
  tab.resize(360, 740)
  for view_tab in Tab.all {
    tab.click(view_tab.label)
    expect not tab.overflows_horizontally(css("html"))
  }
}

test "random use never breaks the page" {
  set_time_limit(480s)
  tab = open_tab("/")
  for view_tab in Tab.all {
    tab.reload()
    tab.click(view_tab.label)
    tab.run_random_steps(60)
  }
}
