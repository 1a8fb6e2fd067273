// Undo and Redo, across both panels and beside another tab.
import test_tabs { BrowserTab, open_tab, wait }
import ./speaker { Speaker }
import ./steps {
  Listener, notes_on_leg, open_on_saved, open_tune_panel, pegs, pegs_and_tune, played, twinkle_pegs,
  work, workbench,
}

with test_tabs

test "a whole gesture is one step to undo, and one that does nothing is none" {
  tab = open_tab("/")
  expect tab.is_disabled("Undo")
  tab.click("Clear the leg")
  work(tab, [(200.0, 220.0), (220.0, 220.0), (250.0, 220.0)])
  work(tab, [(200.0, 220.0)])
  tab.click("Undo")
  expect pegs(tab).is_empty()
  tab.press("ctrl+z")
  expect pegs(tab).size == twinkle_pegs
  tab.click("Redo")
  tab.press("ctrl+shift+z")
  expect pegs(tab) == [100, 115, 131, 146] and tab.is_disabled("Redo")
}

test "each ready-made row plays all its pegs, and is one step to undo and redo"
    with Speaker = Listener {} {
  set_time_limit(120s)
  tab = open_tab("/")
  tab.set_frame_rate(10)
  for (pattern, count) in [("Even", 100), ("Slide", 323), ("Chirps", 700)] {
    so_far = played().size
    for button in [pattern, "Play"] { tab.click(button) }
    wait(5s)
    expect pegs(tab).size == count and played().size == so_far + count
  }

  for (key, counts) in [("ctrl+z", [323, 100, 552][..]), ("ctrl+y", [100, 323, 700, 700][..])] {
    for count in counts {
      tab.press(key)
      expect pegs(tab).size == count
    }
  }
}

test "nothing can be undone while a tool is down" {
  tab = open_tab("/")
  for button in ["Even", "Rub out"] { tab.click(button) }

  // This is from 2 mm to 4 mm.
  tab.point_at(workbench, 300.0, 220.0)
  tab.pointer_down()
  tab.point_at(workbench, 500.0, 220.0)
  expect pegs(tab).size == 78 and tab.is_disabled("Undo")
  tab.press("ctrl+z")
  expect pegs(tab).size == 78
  tab.pointer_up()
  tab.click("Undo")
  expect pegs(tab).size == 100
}

test "a gesture that's cut short by changing panels is kept, and can be undone" {
  tab = open_tab("/")
  is_by_finger = each(false, true)
  tab.point_at(workbench, 110.0, 220.0)
  if is_by_finger { tab.finger_down(workbench, 110.0, 220.0) } else { tab.pointer_down() }
  tab.press_in("Draw the pegs", "right")
  if is_by_finger { tab.finger_up() } else { tab.pointer_up() }
  expect pegs(tab).size == twinkle_pegs + 1
  tab.click("Undo")
  expect pegs(tab).size == twinkle_pegs
}

test "Undo brings back a tune that was written over" {
  tab = open_tune_panel()
  tab.type("Your tune", "E D C")
  tab.click(each("Ode to Joy", "New tune"))
  tab.press("ctrl+z")
  expect tab.value("Your tune") == "E D C" and pegs(tab).size == twinkle_pegs
}

test "typing over a tune is a step of its own, and so is typing after a piano key" {
  tab = open_tab("/")
  operate(tab, :field)
  tab.type("Your tune", "G G")
  tab.click("A")
  tab.press_in("Your tune", "-")
  for earlier in ["G G A", "G G", "E D C"] {
    tab.click("Undo")
    expect tab.value("Your tune") == earlier
  }
}

// Writes `C D E` on a new tune.
fn tab_with_typing() -> BrowserTab {
  tab = open_tune_panel()
  tab.click("New tune")
  tab.type("Your tune", "C D E")
  tab
}

test "in the tune's field, the keys undo and redo a piano key and the typing before it"
    with Speaker = Listener {} {
  tab = tab_with_typing()
  command = each("ctrl", "meta")
  for target in ["G", "Your tune"] { tab.click(target) }
  for (key, tune) in [
    ("z", "C D E"),
    ("z", ""),
    ("shift+z", "C D E"),
    ("y", "C D E G"),
    ("y", "C D E G"),
  ] {
    tab.press("{command}+{key}")
    expect tab.value("Your tune") == tune
  }
}

test "in the tune's field, the keys undo a deletion, and a song with its pegs"
    with Speaker = Listener {} {
  tab = tab_with_typing()
  for key in ["ctrl+a", "backspace"] { tab.press(key) }
  for target in ["C", "G", "Your tune"] { tab.click(target) }
  for tune in ["C", "", "C D E"] {
    tab.press("ctrl+z")
    expect tab.value("Your tune") == tune
  }

  for target in ["Little lamb", "Your tune"] { tab.click(target) }
  tab.press("ctrl+z")
  expect tab.value("Your tune") == "C D E" and pegs(tab).size == twinkle_pegs
  tab.press("ctrl+shift+z")
  expect tab.value("Your tune").starts_with("B A G A") and pegs(tab).size == 796
}

test "Undo brings back a drawing that a new row cut short" {
  tab = open_tab("/")
  tab.click("Clear the leg")
  tab.finger_down(workbench, 300.0, 220.0)
  tab.press_in("Even", "enter")
  tab.finger_up()
  tab.click("Undo")
  expect pegs(tab) == [200]
}

// Every control that changes the pegs or the tune.
table Control | panel: Str      | target: Str {
  bench       | "Draw the pegs" | workbench
  clear       | "Draw the pegs" | "Clear the leg"
  pattern     | "Draw the pegs" | "Even"
  song        | "Cut a tune"    | "Ode to Joy"
  piano       | "Cut a tune"    | "A"
  hold        | "Cut a tune"    | "Hold"
  rest        | "Cut a tune"    | "Rest"
  take_back   | "Cut a tune"    | "Take back"
  new_tune    | "Cut a tune"    | "New tune"
  field       | "Cut a tune"    | "Your tune"
  cut         | "Cut a tune"    | "Cut the pegs"
}

type Session = List<Control> where it.size <= 4

fn operate(tab: BrowserTab, control: Control) {
  tab.click(control.panel)
  match control {
    :bench => tab.press_in(control.target, "space")
    :field => tab.type(control.target, "E D C")
    else => if tab.is_enabled(control.target) { tab.click(control.target) }
  }
}

test "Undo goes back through all that was made, and Redo comes forward again" (session: Session)
    with Speaker = Listener {} {
  set_time_limit(120s)
  tab = open_on_saved(row: [10000], tune: "C")
  var made: List<(Text?, Text)> = [pegs_and_tune(tab)]
  for control in session {
    operate(tab, control)
    latest = pegs_and_tune(tab)

    // Typing over a tune is a step, even if it ends as it began.
    if made.last() != latest or control is :field { made.push(latest) }
  }

  for earlier in reverse made[..made.size - 1] {
    tab.press_in("Cut a tune", "ctrl+z")
    expect pegs_and_tune(tab) == earlier
  }

  expect tab.is_disabled("Undo")
  for later in made[1..] {
    tab.click("Redo")
    expect pegs_and_tune(tab) == later
  }
}

test "Undo can't erase what another tab has done" {
  (first, second) = (open_tab("/"), open_tab("/"))
  first.click("Clear the leg")
  second.click("Cut a tune")
  second.click("Ode to Joy")
  expect notes_on_leg(first).starts_with("E E F G") and first.is_disabled("Undo")
}

test "Undo can't erase a tune that another tab has written" {
  (first, second) = (open_tab("/"), open_tab("/"))
  first.click("Clear the leg")
  operate(second, :field)
  expect pegs_and_tune(first).1 == "E D C" and first.is_disabled("Undo")
}

test "what she types after another tab's change can be undone" {
  (first, second) = (tab_with_typing(), open_tab("/"))
  second.click("Even")
  for key in ["end", "f"] { first.press_in("Your tune", key) }
  expect first.value("Your tune") == "C D Ef" and first.is_enabled("Undo")
  first.click("Undo")
  expect first.value("Your tune") == "C D E" and pegs(first).size == 100
}

fn type_on_end(tab: BrowserTab) {
  tab.click("Cut a tune")
  for key in ["end", "f"] { tab.press_in("Your tune", key) }
}

test "after another tab's change, Undo takes back her next one, and goes no further"
    with Speaker = Listener {} {
  set_time_limit(120s)

  // Only typing is ever joined to the change before it, so each control is tried on both its sides.
  (control, is_typing_next) = (each(Control.all), each(true, false))
  (key, theirs) = each(("fiddle-row", `{"pegs":[20000]}`), ("fiddle-tune", `"G G"`))
  tab = open_on_saved(row: [10000], tune: "C")
  if is_typing_next { operate(tab, control) } else { type_on_end(tab) }
  tab.store(:unsent, key, theirs)
  before = pegs_and_tune(tab)
  if is_typing_next { type_on_end(tab) } else { operate(tab, control) }
  expect pegs_and_tune(tab) != before
  tab.press_in("Cut a tune", "ctrl+z")
  expect pegs_and_tune(tab) == before and tab.is_disabled("Undo")
}

test "Undo opens the tune's panel only when it changes the tune" {
  tab = open_tab("/")
  operate(tab, :new_tune)
  operate(tab, :clear)
  tab.click("Undo")
  expect tab.is_visible(workbench)
  tab.click("Undo")
  expect tab.is_visible("Your tune")
}
