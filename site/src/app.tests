import test_tabs { css, open_tab }

with test_tabs

test "both panels fit a phone and a tablet" {
  tab = open_tab("/")
  tab.resize(each(340, 768), 800)
  tab.click("×4")
  expect not tab.overflows_horizontally(css("html, .console, .workshop"))
  tab.click("Cut a tune")
  expect not tab.overflows_horizontally(css("html, .workshop"))
}

test "a child who presses everything can't break it" {
  set_time_limit(120s)
  open_tab("/").run_random_steps(60)
}
