import test_tabs { css, open_tab }

with test_tabs

test "every screen fits a phone" {
  tab = open_tab("/")
  tab.resize(360, 740)
  for item in Screen.all {
    tab.click(item.label)
    expect not tab.overflows_horizontally(css("html"))
  }
}

test "nothing that can be clicked or typed breaks the page" {
  set_time_limit(2m)
  tab = open_tab("/")
  tab.set_frame_rate(2)
  tab.run_random_steps(60)
}
