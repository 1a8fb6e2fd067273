import test_tabs { BrowserTab, becomes_true, css, wait }
import ../speaker { Speaker }
import ../steps {
  Listener, move_hand, open_tune_panel, played, points, rate_after, slid, slid_exactly,
  speed_slider, tab_with_tune, take_hold, text_of, twinkle_pegs, work,
}

with test_tabs, Speaker = Listener {}

const help = "Press a note to hear it."

fn pressable(tab: BrowserTab) -> Int { tab.count(css(".notes button")) }

// The name of the one note that's lit, which has to have a picture as well as its ring.
fn lit(tab: BrowserTab) -> Text? {
  current = css(`.note[aria-current="true"]`)
  expect tab.count(css(".sounding")) == tab.count(current)
  if tab.count(current) == 0 { none } else { tab.name_of(current) }
}

test "a press jumps to its note in silence and scrapes it, and Play goes on with the next" {
  tab = open_tune_panel()
  expect tab.is_visible(help) and pressable(tab) == 14
  tab.click("Play note 3, G")
  expect slid(tab) == 155 and played().is_empty() and Speaker.wake.calls.size == 1
  wait(500ms)
  expect played().size == 39 and rate_after(0) == 196 and slid_exactly(tab).is_near(206.5, 0.05)
  expect text_of(tab, "#count strong") == "39 clicks"
    and text_of(tab, "#sound strong") == "The note G"
  expect points(tab, ".big-pegs").last_where(peg => peg.0 < 0.0)?.0 == -16.5
    and tab.count(css(".song path")) == 1
  tab.click("Play")
  wait(230ms)
  expect rate_after(39) == 196
  wait(4s)
  expect played().size == 39 + 461
}

test "a held note plays whole at the slider's speed, and is the only one lit until it ends" {
  set_time_limit(120s)
  (semitones, rate) = each(("0", 196), ("-12", 98))
  tab = open_tune_panel()
  tab.type(speed_slider, semitones)
  expect lit(tab) is none
  tab.click("Play note 7, G")
  always(
    () => lit(tab) == if slid_exactly(tab) < 495.86 { some("Play note 7, G") } else { none },
    () => wait(1s),
  )
  expect played().size == 84 and rate_after(0) == rate and lit(tab) is none
}

test "notes can be pressed in any order, and leave nothing to undo" {
  tab = open_tune_panel()
  for (note, total) in [("14", 56), ("1", 82), ("1", 108)] {
    tab.click("Play note {note}, C")
    wait(600ms)
    expect played().size == total
  }

  expect text_of(tab, "#count strong") == "108 clicks" and tab.is_disabled("Undo")
  expect tab.stored_keys(:unsent).is_empty()
}

test "a press takes over from Play, or from another note" {
  tab = open_tune_panel()
  tab.click(each("Play", "Play note 2, C"))
  expect becomes_true(1s, () => 110 < slid(tab) < 140)
  tab.click("Play note 12, D")
  so_far = played().size
  expect lit(tab) == "Play note 12, D" and tab.is_visible("Play")
  wait(2s)
  expect played().size == so_far + 29 and rate_after(so_far) == 147
  expect text_of(tab, "#sound strong") == "Quiet" and tab.is_visible("Play")
}

// How hard a click taps the wing goes by its rate.
fn rates_played() -> List<F64> {
  Speaker.play.calls.flat_map(call => call.args.passage.clicks.map(click => F64(click.rate)))
}

test "each click is as loud as within Play, even the first, whatever came just before it" {
  tab = tab_with_tune("C G . G")
  tab.type(speed_slider, each("0", "24"))
  tab.click("Play")
  wait(1200ms)
  within = rates_played()
  for (note, first, count) in [("2, G", 26, 39), ("1, C", 0, 26), ("3, G", 65, 39)] {
    tab.click("Play note 1, C")
    wait(40ms)
    so_far = played().size
    tab.click("Play note {note}")
    wait(300ms)
    alone = rates_played()[so_far..]
    expect alone.size == count
    for i, rate in alone { expect rate.is_near(within[first + i], rate / 1000.0) }
  }
}

test "pressing a note again starts it over" {
  tab = open_tune_panel()
  tab.set_frame_rate(10)
  tab.type(speed_slider, "-66")
  tab.click("Play note 5, A")
  expect becomes_true(3s, () => played().size == 10)
  tab.click("Play note 5, A")
  wait(11s)
  expect played().size == 10 + 44
}

test "the keys press a note, but only while the row is the tune's" {
  set_time_limit(120s)
  tab = tab_with_tune("C D E")
  for _ in 0..2 { tab.press("tab") }
  expect tab.is_focused("Play note 2, D")
  for (name, total) in [("enter", 29), ("space", 58)] {
    tab.press(name)
    wait(300ms)
    expect played().size == total
  }

  tab.type("Your tune", "C D E F")
  expect pressable(tab) == 0 and text_of(tab, ".notes li") == "C D E F" and not tab.is_visible(help)
  tab.click("Cut the pegs")
  tab.click("Play note 4, F")
  wait(300ms)
  expect played().size == 58 + 35
  for button in ["Draw the pegs", "Rub out"] { tab.click(button) }
  work(tab, [(160.0, 220.0)])
  tab.click("Cut a tune")
  expect text_of(tab, "#peg-count") == "122 pegs" and pressable(tab) == 0
  tab.click("Undo")
  expect pressable(tab) == 4 and tab.is_visible(help)
}

test "rests aren't numbered, and a note that ran off can't be pressed" {
  (tune, note, clicks, rate, on_leg) = each(
    ("C . . B' - G", "Play note 2, B'", 212, 494, 3),
    ("C ".repeat(17), "Play note 16, C", 26, 131, 16),
    ("B'" + " -".repeat(15), "Play note 1, B'", 1816, 494, 1),
  )
  tab = tab_with_tune(tune)
  tab.set_frame_rate(10)
  tab.click(note)
  wait(4s)
  expect played().size == clicks and rate_after(0) == rate and pressable(tab) == on_leg
}

test "there's no help if the only note ran off" {
  tab = tab_with_tune("G" + " -".repeat(16))
  expect pressable(tab) == 0 and not tab.is_visible(help)
}

test "a note that's pressed right after a flick loses none of the flick's clicks" {
  set_time_limit(120s)
  tab = open_tune_panel()
  take_hold(tab)
  move_hand(tab, 50.0)

  // The hand is still down, and can't drag the leg any more.
  tab.press_in("Play note 1, C", "enter")
  move_hand(tab, 900.0)
  expect played().size < twinkle_pegs
  (next, clicks, end) =
    each(("Play note 3, G", 39, 206), ("Cut a tune", 26, 90), ("Practice", 0, 0))
  tab.press_in(next, "enter")
  wait(1500ms)
  expect played().size == twinkle_pegs + clicks and slid(tab) == end and lit(tab) is none
}

test "the newest stroke takes the leg from a note, which is then no longer lit" {
  set_time_limit(120s)
  tab = tab_with_tune("C - - - D D D")
  tab.click("Play note 1, C")
  wait(200ms)
  so_far = played().size
  (taker, clicks) = each(
    ("hand", so_far),
    ("Practice", so_far),
    ("Cut the pegs", so_far),
    ("Play", 117 + 3 * 29),
    ("Backward", 2 * so_far),
  )
  if taker == "hand" { take_hold(tab) } else { tab.click(taker) }
  expect lit(tab) is none
  wait(1500ms)
  expect played().size == clicks
}

test "Undo changes the pegs under a note, whose stroke goes on without lighting another" {
  tab = tab_with_tune("C - - - D")
  tab.click("Play note 1, C")
  for _ in 0..2 { tab.click("Undo") }
  expect pressable(tab) == 14 and lit(tab) is none
  wait(1s)
  expect played().size == 2 * (26 + 39) and slid(tab) == 264
}

// The pegs of each note are counted by hand.
table Button | label: Str            | pegs: Int? {
  first      | "Play note 1, C"      | 26
  held       | "Play note 2, G"      | 84
  play       | css(".play-forward")  | none
  backward   | css(".play-backward") | none
}

test "whatever was pressed before, a note plays just its own pegs, and changes nothing" {
  tab = tab_with_tune("C G -")
  tab.set_frame_rate(10)
  saved = ["fiddle-row", "fiddle-tune"].map(name => tab.stored(:unsent, name))
  pause = each(0ms, 200ms)
  for index in [each(0..4), each(0..4)] {
    tab.click(Button.all[index].label)
    wait(pause)
  }

  last = each(Button.first, Button.held)
  so_far = played().size
  tab.click(last.label)
  wait(700ms)
  expect last.pegs == played().size - so_far and lit(tab) is none
  expect saved == ["fiddle-row", "fiddle-tune"].map(name => tab.stored(:unsent, name))
}
