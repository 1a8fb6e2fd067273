import test_tabs { BrowserTab, css, open_tab, wait }
import ../speaker { Speaker }
import ../steps {
  Listener, move_hand, played, points, scrape, slid, speed_slider, stage, stroke, tab_with_tune,
  take_hold, text_of, twinkle_pegs, workbench,
}

with test_tabs, Speaker = Listener {}

const firefly = css(".firefly")

fn says(tab: BrowserTab, words: Str) -> Bool { tab.has_text(css("#outcome"), words) }

fn has_ended(tab: BrowserTab, why: Str) -> Bool { says(tab, why) and not tab.is_visible(firefly) }

// How many pixels the firefly is from where the handle starts.
fn flight(tab: BrowserTab) -> F64 {
  box = tab.bounding_box(firefly)
  1100.0 - (box.x + box.width / 2.0 - tab.bounding_box(stage).x)
}

fn start_try(tab: BrowserTab) {
  tab.click("Practice")
  take_hold(tab)
}

fn jump_to(tab: BrowserTab, pixel: Int) { move_hand(tab, F64(1100 - pixel)) }

test "Practice ends any stroke and lifts the leg in silence, and the firefly waits for a move" {
  set_time_limit(120s)
  tab = open_tab("/")
  tab.click("Play")
  wait(300ms)
  tab.click("Practice")
  so_far = played().size
  expect points(tab, "#stage .pegs")[0].0 == 40.5 and slid(tab) == 0
  scrape(tab, [1100.0])
  scrape(tab, [1100.0, 1150.0])
  tab.tap(stage)
  expect flight(tab).is_near(0.0, 0.5) and says(tab, "Follow the firefly")
  expect played().size == so_far and slid(tab) == 0 and tab.is_visible("Play")
}

test "the firefly flies at the slider's speed as far as the handle can go, whatever she does" {
  set_time_limit(120s)
  (pace, pixels) = each(("0", 500.0), ("-12", 250.0))
  tab = open_tab("/")
  tab.type(speed_slider, pace)
  start_try(tab)
  wait(500ms)
  jump_to(tab, 1)
  wait(2s)
  expect flight(tab).is_near(pixels, 8.0)
  tab.set_frame_rate(10)
  wait(7s)
  expect flight(tab).is_near(1000.0, 0.5) and played().is_empty() and slid(tab) == 1

  // The hand that's still down has to take hold again.
  tab.press_in("Practice", "enter")
  jump_to(tab, 300)
  wait(500ms)
  expect flight(tab).is_near(0.0, 0.5) and played().is_empty() and slid(tab) == 0
}

test "the firefly flies just above the pegs, and so clear of their names, at any width" {
  set_time_limit(120s)
  tab = open_tab("/")
  tab.click("Practice")
  for width in [340, 390, 699, 700, 1280] {
    tab.resize(width, 1000)
    (box, pegs) = (tab.bounding_box(firefly), tab.bounding_box(css("#stage .pegs")))
    expect 0.0 <= pegs.y - (box.y + box.height) < 10.0
    names = tab.bounding_boxes(css("#stage .note-name"))
    expect names.size == 14 and names.all(name => name.y > box.y + box.height)
  }
}

test "Practice only says what she needs, unless the row is a cut tune of four notes" {
  (tune, buttons, need) = each(
    ("C D E", ["Cut a tune", "Cut the pegs"], "at least 4 notes"),
    ("C D E - - - - - - - - - - - - - F", ["Cut a tune", "Cut the pegs"], "at least 4 notes"),
    ("C D E F", ["Cut a tune", "New tune"], "at least 4 notes"),
    ("C D E F", ["Cut a tune", "A"], "press Cut the pegs"),
    ("C D E F", ["Draw the pegs", "Even"], "press Cut the pegs"),
  )
  tab = tab_with_tune(tune)
  for button in buttons { tab.click(button) }
  before = slid(tab)
  tab.click("Practice")
  expect has_ended(tab, need) and slid(tab) == before and before > 0
  for button in ["Play", "Practice"] { tab.click(button) }
  expect tab.is_visible("Stop")
}

test "a tune with a peg rubbed out can be practiced once Undo brings it back" {
  tab = open_tab("/")
  tab.click("Rub out")
  tab.press_in(workbench, "space")
  tab.click("Practice")
  expect has_ended(tab, "To practice") and slid(tab) == 39
  tab.click("Undo")
  expect not says(tab, "To practice")
  tab.click("Practice")
  expect tab.is_visible(firefly) and slid(tab) == 0
}

test "the verdict, the notes and Practice agree on whether the row is just what the tune cuts" {
  tab = tab_with_tune("C D E F")
  expect text_of(tab, "#peg-count") == "123 pegs"

  // This G runs off, so the tune cuts the row that's already there.
  tab.type("Your tune", "C D E F{" .".repeat(12)} G")
  expect text_of(tab, "#verdict")
    == "Note 5, G, ran off the leg. It ends on beat 17, and there’s room for 16."
  expect tab.count(css(".notes button")) == 4
  tab.click("Practice")
  expect tab.is_visible(firefly)

  tab.type("Your tune", "C D E F{" .".repeat(11)} G")
  expect has_ended(tab, "The pegs or the tune changed")
  expect text_of(tab, "#verdict") == "It fits, and will take 162 pegs."
  expect tab.count(css(".notes button")) == 0
  tab.click("Practice")
  expect has_ended(tab, "press Cut the pegs")
}

test "letting go halfway ends the try, and dragging the rest earns nothing" {
  tab = open_tab("/")
  tab.click("Practice")
  scrape(tab, [1100.0, 600.0])
  expect played().size == 302 and has_ended(tab, "You let go")
  scrape(tab, [600.0, 100.0])
  expect played().size == twinkle_pegs and has_ended(tab, "You let go")
}

type Upset =
  | going_back
  | play
  | backward
  | arrow_key
  | finger
  | note
  | piano
  | undo
  | cut_again
  | new_song
  | other_tab

test "whatever ends a try, the page says why, and the stroke goes on as it would have" {
  set_time_limit(120s)

  // These four Cs have 104 pegs, and she has crossed 52 at 150 pixels.
  (upset, why, clicks) = each(
    (Upset.going_back, "You went backward", 104 + 2 * 4),
    (Upset.play, "took over", 104),
    (Upset.backward, "took over", 104),
    (Upset.arrow_key, "took over", 104),
    (Upset.finger, "Another finger", 52),
    (Upset.note, "took over", 52 + 26),
    (Upset.piano, "tune changed", 104),
    (Upset.undo, "tune changed", 52 + 2 * 39 + 21),
    (Upset.cut_again, "A fresh row", 52),
    (Upset.new_song, "A fresh row", 52),
    (Upset.other_tab, "tune changed", 104),
  )
  tab = tab_with_tune("C C C C")
  start_try(tab)
  jump_to(tab, 150)
  wait(200ms)
  expect played().size == 52 and tab.is_visible(firefly)
  match upset {
    :going_back => jump_to(tab, 140)
    :play => tab.press_in("Play", "enter")
    :backward => tab.press_in("Backward", "enter")
    :arrow_key => tab.key_down("left")
    :finger => tab.finger_down(stage, 300.0, 330.0)
    :note => tab.press_in("Play note 3, C", "enter")
    :piano => tab.press_in("Rest", "enter")
    :undo => tab.press("ctrl+z")
    :cut_again => tab.press_in("Cut the pegs", "enter")
    :new_song => tab.press_in("Little lamb", "enter")
    :other_tab => tab.store(:unsent, "fiddle-tune", `"c c c c"`)
  }

  jump_to(tab, 296)
  wait(800ms)
  expect has_ended(tab, why) and played().size == clicks
}

test "a flick is too quick to judge, and Practice waits for its clicks, which don't count" {
  set_time_limit(120s)
  tab = open_tab("/")
  tab.click("Practice")
  scrape(tab, [1100.0, 100.0])
  expect played().size == twinkle_pegs and has_ended(tab, "too quick to judge")

  start_try(tab)
  jump_to(tab, 1000)
  tab.pointer_up()
  for _ in 0..2 { tab.click("Practice") }
  expect played().size < 2 * twinkle_pegs and says(tab, "Get ready")
  wait(1s)
  expect played().size == 2 * twinkle_pegs and slid(tab) == 0 and flight(tab).is_near(0.0, 0.5)

  // She lets go just past the last peg, while its click is still owed.
  take_hold(tab)
  stroke(tab, 0, 960, speed: 500)
  tab.pointer_up()
  expect played().size < 3 * twinkle_pegs and tab.is_visible(firefly)
  wait(300ms)
  expect played().size == 3 * twinkle_pegs and has_ended(tab, "14 of 14 notes were steady")
}

test "a press while Practice is waiting takes the leg, which then isn't lifted" {
  tab = open_tab("/")
  take_hold(tab)
  jump_to(tab, 461)
  tab.pointer_up()
  tab.click("Practice")
  if each(true, false) { take_hold(tab) } else { tab.click("Play") }
  wait(300ms)
  jump_to(tab, 500)
  wait(2s)
  expect played().size == twinkle_pegs and has_ended(tab, "before it was back")
}

test "pressing each note in turn earns nothing" {
  set_time_limit(120s)
  tab = tab_with_tune("C C C C")
  tab.click("Practice")
  for note in 1..=4 {
    tab.click("Play note {note}, C")
    wait(300ms)
  }

  expect played().size == 104 and has_ended(tab, "took over")
  expect tab.stored(:unsent, "fiddle-bests") is none
}

test "a note that's pressed once her hand has passed the last peg leaves the try to be marked" {
  set_time_limit(120s)
  tab = tab_with_tune("C C C C")
  start_try(tab)
  stroke(tab, 0, 268, speed: 500)
  tab.press_in("Play note 1, C", "enter")
  expect played().size < 104
  wait(600ms)
  expect played().size == 104 + 26 and has_ended(tab, "4 of 4 notes were steady")
}

test "a long pause within a note counts in full, though the page has gone quiet" {
  set_time_limit(120s)
  tab = tab_with_tune("C C C C")
  tab.set_frame_rate(10)
  start_try(tab)
  for note, pause in [6s, 8s, 8s, 10s] {
    jump_to(tab, 65 + 58 * note)
    wait(pause)
  }

  jump_to(tab, 300)
  wait(1s)
  expect text_of(tab, "#tally") == "2 of 4 notes were steady"
}
