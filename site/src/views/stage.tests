import test_tabs { css, open_blank_tab, open_tab, wait }
import ../speaker { Speaker }
import ../steps {
  Listener, move_hand, played, points, scrape, slid, speed_slider, stage, take_hold, text_of,
  twinkle_pegs,
}

with test_tabs, Speaker = Listener {}

test "the leg follows a drag from anywhere, and stops at its ends" {
  tab = open_tab("/")
  expect slid(tab) == 39
  scrape(tab, [900.0, 600.0])
  expect slid(tab) == 339
  (handle, picture) = (tab.bounding_box(css(".handle")), tab.bounding_box(stage))
  expect (handle.x + handle.width / 2.0 - picture.x).is_near(1100.0 - 339.0, 1.0)
  scrape(tab, [100.0, 200.0])
  expect slid(tab) == 239
  scrape(tab, [1150.0, 20.0])
  expect slid(tab) == 1000
}

test "on a phone, the handle stays under the finger" {
  tab = open_tab("/")
  tab.resize(390, 800)
  before = tab.bounding_box(css(".handle")).x

  // The phone shows 720 units of the stage, so this is half its width.
  scrape(tab, [800.0, 440.0])
  moved = before - tab.bounding_box(css(".handle")).x
  expect moved.is_near(tab.bounding_box(stage).width / 2.0, 1.0)
}

test "an interrupted touch lets go of the leg" {
  tab = open_tab("/")
  tab.finger_down(stage, 900.0, 330.0)
  tab.finger_move(stage, 800.0, 330.0)
  expect tab.count(css(".held")) == 1
  tab.cancel_touch()
  move_hand(tab, 300.0)
  wait(1s)
  expect slid(tab) == 139 and tab.count(css(".held")) == 0
}

test "a press that opens a menu doesn't take hold of the leg" {
  tab = open_tab("/")
  tab.key_down("ctrl")
  scrape(tab, [900.0, 600.0])
  expect slid(tab) == 39 and played().is_empty()
}

test "with two fingers down, only the newer one moves the leg" {
  tab = open_tab("/")
  tab.finger_down(stage, 900.0, 330.0)
  tab.finger_down(stage, 400.0, 330.0, finger: 2)
  tab.finger_move(stage, 600.0, 330.0)
  tab.finger_up()
  tab.finger_move(stage, 350.0, 330.0, finger: 2)
  wait(1s)
  expect slid(tab) == 89
}

test "each peg clicks once, whether the stroke is one jump or many steps" {
  set_time_limit(120s)
  tab = open_tab("/")
  moves = each(1, 20)
  take_hold(tab)
  for move in 1..=moves {
    move_hand(tab, F64(1100 - move * 1000 / moves))
    wait(50ms)
  }

  wait(1s)
  expect played().size == twinkle_pegs
  expect text_of(tab, "#count strong") == "552 clicks"
}

test "four strokes between two frames are all heard" {
  tab = open_tab("/")
  scrape(tab, [1100.0, 50.0, 1150.0, 50.0, 1150.0])
  expect played().size == 4 * twinkle_pegs and slid(tab) == 0
}

test "taking hold again before the leg has caught up goes on from where the hand left it" {
  tab = open_tab("/")
  for _ in 0..3 {
    take_hold(tab, x: 900.0)
    move_hand(tab, 585.0)
    tab.pointer_up()
  }

  wait(1s)
  expect played().size == twinkle_pegs and slid(tab) == 984
}

test "a new row ends a stroke by hand, though the hand goes on moving" {
  (panel, button, start, pegs_ahead) =
    each(("Draw the pegs", "Even", 58, 5), ("Cut a tune", "Ode to Joy", 39, 26))
  tab = open_tab("/")
  tab.click(panel)
  take_hold(tab, x: 900.0)
  move_hand(tab, 500.0)

  // The leg is on its way, and still owes most of its clicks.
  wait(100ms)
  so_far = played().size
  expect so_far > 0
  tab.press_in(button, "enter")
  move_hand(tab, 490.0)
  tab.pointer_up()
  wait(300ms)
  expect played().size == so_far and slid(tab) == start

  scrape(tab, [900.0, 860.0])
  expect played().size == so_far + pegs_ahead
}

test "Undo changes the pegs under a stroke, and the stroke goes on" {
  tab = open_tab("/")
  tab.click("Clear the leg")
  take_hold(tab)
  tab.press("ctrl+z")
  move_hand(tab, 50.0)
  wait(1s)
  expect played().size == twinkle_pegs
}

test "an arrow key scrapes until it's let go, or the focus leaves" {
  tab = open_tab("/")
  tab.focus(css(".stage"))
  tab.key_down("left")
  wait(1s)
  if each(true, false) { tab.key_up("left") } else { tab.focus(speed_slider) }
  wait(1s)
  expect 280 <= slid(tab) <= 289
}

test "an arrow key that the hand took over from can't take the leg back" {
  tab = open_tab("/")
  tab.focus(css(".stage"))
  tab.key_down("left")
  take_hold(tab, x: 900.0)
  tab.key_repeat("left")
  wait(300ms)
  expect played().is_empty()
  tab.key_up("left")
  move_hand(tab, 800.0)
  wait(1s)
  expect slid(tab) == 139
}

test "a touch screen asks for a tap first" {
  tab = open_blank_tab()
  tab.add_touch_screen()
  tab.visit("/")
  tab.tap("Tap to wake the grasshopper")
  expect Speaker.wake.calls.size == 1 and not tab.is_visible("Tap to wake the grasshopper")
}

test "a browser with no sound says so" with Speaker = Listener { has_sound: false } {
  tab = open_tab("/")
  scrape(tab, [900.0, 800.0])
  expect tab.has_text(css(".alert"), "can’t make sound")
}

test "at a crawl, the glass, the song and the words all show the same three clicks" {
  tab = open_tab("/")
  expect points(tab, ".big-pegs").map(point => point.0) == [16.5, 37.5, 58.5, 79.6, 100.6]
  take_hold(tab, x: 900.0)
  for x in [898.0, 896.0, 894.0] {
    move_hand(tab, x)
    wait(500ms)
  }

  expect played().size == 3
  expect points(tab, ".big-pegs").count(point => point.0 < 0.0) == 3
  expect points(tab, ".song path").size == 3
  expect text_of(tab, "#sound") == "Separate clicks 2 clicks a second"
}
