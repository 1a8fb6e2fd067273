import test_tabs { css, open_tab, wait }
import ./steps { Listener, notes_on_leg, open_tune_panel, text_of }

with test_tabs

test "the example in README.md runs as it's shown" with Speaker = Listener {} {
  tab = open_tune_panel()
  tab.click("New tune")
  tab.type("Your tune", "E D C - E D C -")
  expect text_of(tab, "#verdict") == "It fits, and will take 236 pegs."
  tab.click("Cut the pegs")
  expect text_of(tab, "#verdict") == "It’s on the leg, in 236 pegs. Now scrape it!"
  expect notes_on_leg(tab) == "E D C E D C"
  tab.click("Play")
  wait(150ms)
  expect text_of(tab, "#sound") == "The note E 165 clicks a second"
  wait(4s)
  expect text_of(tab, "#count strong") == "236 clicks"
}

test "both panels fit a phone and a tablet" {
  tab = open_tab("/")
  tab.resize(each(340, 768), 800)
  tab.click("×4")
  expect not tab.overflows_horizontally(css("html, .console, .workshop"))
  tab.click("Cut a tune")
  expect not tab.overflows_horizontally(css("html, .workshop"))
}

test "a child who presses everything can't break it" {
  set_time_limit(120s)
  open_tab("/").run_random_steps(60)
}
