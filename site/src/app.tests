import test_tabs { css, open_blank_tab, open_tab }
import ./steps { notes_on_leg, pegs, twinkle_pegs, work, workbench }

with test_tabs

test "a whole gesture is one step to undo, and one that does nothing is none" {
  tab = open_tab("/")
  expect tab.is_disabled("Undo")
  tab.click("Clear the leg")
  work(tab, [(200.0, 220.0), (220.0, 220.0), (250.0, 220.0)])
  work(tab, [(200.0, 220.0)])
  tab.click("Undo")
  expect pegs(tab).is_empty()
  tab.press("ctrl+z")
  expect pegs(tab).size == twinkle_pegs
  tab.click("Redo")
  tab.press("ctrl+shift+z")
  expect pegs(tab) == [100, 115, 131, 146] and tab.is_disabled("Redo")
}

test "a gesture that's cut short by changing panels is kept, and can be undone" {
  tab = open_tab("/")
  tab.point_at(workbench, 110.0, 220.0)
  tab.pointer_down()
  tab.press_in("Draw the pegs", "right")
  tab.pointer_up()
  expect pegs(tab).size == twinkle_pegs + 1
  tab.click("Undo")
  expect pegs(tab).size == twinkle_pegs
}

test "Undo brings back a tune that was written over" {
  tab = open_tab("/")
  tab.click("Cut a tune")
  tab.type("Your tune", "E D C")
  tab.click(each("Ode to Joy", "New tune"))
  tab.press("ctrl+z")
  expect tab.value("Your tune") == "E D C" and pegs(tab).size == twinkle_pegs
}

test "Undo brings back a drawing that a new row cut short" {
  tab = open_tab("/")
  tab.click("Clear the leg")
  tab.finger_down(workbench, 300.0, 220.0)
  tab.press_in("Even", "enter")
  tab.finger_up()
  tab.click("Undo")
  expect pegs(tab) == [200]
}

test "the row and the tune are still there after a reload" {
  tab = open_tab("/")
  tab.click("Cut a tune")
  tab.type("Your tune", "E D C")
  tab.click("Cut the pegs")
  tab.reload()
  tab.click("Cut a tune")
  expect notes_on_leg(tab) == "E D C" and tab.value("Your tune") == "E D C"
}

test "a saved row that breaks the rules is set aside" {
  tab = open_blank_tab()
  (saved, count) = each(
    (`{"pegs":[10000,90000]}`, 2),
    (`{"pegs":[90000,10000]}`, twinkle_pegs),
    (`{"pegs":[-5]}`, twinkle_pegs),
    ("chirp", twinkle_pegs),
  )
  tab.store(:local, "fiddle-row", saved)
  tab.visit("/")
  expect pegs(tab).size == count
}

test "Undo can't erase what another tab has done" {
  (first, second) = (open_tab("/"), open_tab("/"))
  first.click("Clear the leg")
  second.click("Cut a tune")
  second.click("Ode to Joy")
  expect notes_on_leg(first).starts_with("E E F G") and first.is_disabled("Undo")
}

test "the leg can still be changed when nothing can be saved" {
  tab = open_tab("/")
  tab.set_storage_full(true)
  tab.click("Clear the leg")
  expect pegs(tab).is_empty()
}

test "both panels fit a phone and a tablet" {
  tab = open_tab("/")
  tab.resize(each(340, 768), 800)
  tab.click("×4")
  expect not tab.overflows_horizontally(css("html, .console, .workshop"))
  tab.click("Cut a tune")
  expect not tab.overflows_horizontally(css("html, .workshop"))
}

test "a child who presses everything can't break it" {
  set_time_limit(120s)
  open_tab("/").run_random_steps(60)
}
