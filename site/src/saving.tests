// What's kept in the browser of her row and her tune. Her bests are in views/coach.tests.
import test_tabs { open_tab }
import ./steps {
  notes_on_leg, open_on_saved, pegs, pegs_and_tune, tab_with_tune, twinkle_pegs, workbench,
}

with test_tabs

test "the row and the tune are still there after a reload" {
  tab = tab_with_tune("E D C")
  tab.reload()
  tab.click("Cut a tune")
  expect notes_on_leg(tab) == "E D C" and tab.value("Your tune") == "E D C"
}

test "what an older version saved is kept until it's changed" {
  tab = open_on_saved(row: [10000], tune: "G G")
  tab.press_in(workbench, "space")
  tab.reload()
  expect pegs(tab) == [1, 500] and pegs_and_tune(tab).1 == "G G"
}

test "a saved row that breaks the rules is set aside" {
  tab = open_tab("/")
  (saved, count) = each(
    (`{"pegs":[10000,90000]}`, 2),
    (`{"pegs":[90000,10000]}`, twinkle_pegs),
    (`{"pegs":[-5]}`, twinkle_pegs),
    ("chirp", twinkle_pegs),
  )
  tab.store(each(:unsent, :local), "fiddle-row", saved)
  tab.reload()
  expect pegs(tab).size == count
}

test "the leg can still be changed when nothing can be saved" {
  tab = open_tab("/")
  tab.set_storage_full(true)
  tab.click("Clear the leg")
  expect pegs(tab).is_empty()
}
