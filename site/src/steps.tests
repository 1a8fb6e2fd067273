// What the page tests do to the page, and how they read it back.
import test_tabs { BrowserTab, css, open_blank_tab, open_tab, wait }
import ./rules/voice { Passage }
import ./speaker { Speaker }

pub const stage = css("#stage")
pub const speed_slider = "Speed of the steady stroke"

pub fn open_tune_panel() -> BrowserTab {
  tab = open_tab("/")
  tab.click("Cut a tune")
  tab
}

// Opens the page with this tune written and cut.
pub fn tab_with_tune(written: Str) -> BrowserTab {
  tab = open_tune_panel()
  tab.type("Your tune", written)
  tab.click("Cut the pegs")
  tab
}

// Opens the page on work that's in the area where older versions saved. The pegs' places are in
// nanometers. Whichever part isn't given is Twinkle's.
pub fn open_on_saved(row: List<Int>? = none, tune: Str? = none) -> BrowserTab {
  tab = open_blank_tab()
  if row is some(places) {
    tab.store(:local, "fiddle-row", "\{\"pegs\":[{places.map(place => "{place}").join(",")}]}")
  }

  if tune is some(written) { tab.store(:local, "fiddle-tune", "\"{written}\"") }
  tab.visit("/")
  tab
}

// Moves the mouse to that far across the stage, which is 1200 wide, at the height of the leg.
pub fn move_hand(tab: BrowserTab, x: F64) { tab.point_at(stage, x, 330.0) }

// Presses the leg. Unless it's given, the place is where the handle is after Practice.
pub fn take_hold(tab: BrowserTab, x: F64 = 1100.0) {
  move_hand(tab, x)
  tab.pointer_down()
}

// Drags across the stage through these points, in no time at all, and lets the leg catch up.
pub fn scrape(tab: BrowserTab, xs: [F64]) {
  take_hold(tab, x: xs[0])
  for x in xs[1..] { move_hand(tab, x) }
  tab.pointer_up()
  wait(1s)
}

// Moves the hand evenly between two places, which are in pixels to the left of the handle's start.
// `speed` is in pixels a second. The reports are few, since each one takes the test a while.
pub fn stroke(tab: BrowserTab, from: Int, to: Int, speed: Int = 250) {
  milliseconds = (to - from).abs() * 1000 / speed
  reports = milliseconds.ceil_div(40)
  for report in 1..=reports {
    wait(Duration.from_ms(milliseconds / reports))
    move_hand(tab, F64(1100 - from) - F64((to - from) * report) / F64(reports))
  }
}

// How far the leg has slid, from 0 to 1000.
pub fn slid(tab: BrowserTab) -> Int { slid_exactly(tab).round().to_int_clamped() }

pub fn slid_exactly(tab: BrowserTab) -> F64 {
  transform = tab.attribute(css(".sliding"), "transform") else panic("the leg has no place")
  x = transform.replace("translate(", "").cut(' ').0.to_float() else panic("not a number")
  600.0 - x
}

pub data Listener { has_sound: Bool = true }

pub Listener is Speaker {
  fn wake(self) -> Bool { @has_sound }
  fn play(self, _passage: Passage) {}
  fn hum(self, _hertz: F64) {}
}

// The time of each click that has been sent to the speaker, in microseconds.
pub fn played() -> List<Int> {
  Speaker.play.calls.flat_map(call => call.args.passage.clicks.map(click => click.time))
}

// How many clicks a second there have been, leaving out so many at the start.
pub fn rate_after(skipped: Int) -> Int {
  times = played()
  seconds = F64(times[times.size - 1] - times[skipped]) / 1_000_000.0
  (F64(times.size - 1 - skipped) / seconds).round().to_int_clamped()
}

pub fn text_of(tab: BrowserTab, selector: Str) -> Text { tab.texts(css(selector)).join(" ") }

// The pegs of the first tune, counted by hand. A beat has room for 26 of C, 29 of D, 33 of E, 35 of
// F, 39 of G or 44 of A, and two beats for 84 of G or 56 of C.
pub const twinkle_pegs = 2 * (26 + 29 + 33 + 35 + 39 + 44) + 84 + 56

// Where each piece of a drawn path starts.
pub fn points(tab: BrowserTab, selector: Str) -> List<(F64, F64)> {
  path = tab.attribute(css(selector), "d") else ""
  path.split('M').list().filter_map(piece => {
    (x, rest) = piece.cut(' ')
    y = (try rest).cut('v').0.cut('h').0.cut('l').0
    some((try x.to_float(), try y.to_float()))
  })
}

pub fn notes_on_leg(tab: BrowserTab) -> Text { text_of(tab, "#stage .note-name") }

// Where the pegs are drawn on the stage, from 0 to 1000.
pub fn pegs(tab: BrowserTab) -> List<Int> {
  points(tab, "#stage .pegs").map(point => point.0.round().to_int_clamped())
}

pub const workbench = css("#bench")

// Presses on the bench at the first point, and drags through the rest.
pub fn work(tab: BrowserTab, path: [(F64, F64)]) {
  for i, (x, y) in path {
    tab.point_at(workbench, x, y)
    if i == 0 { tab.pointer_down() }
  }

  tab.pointer_up()
}

// All that she has made. This opens the tune's panel to read it.
pub fn pegs_and_tune(tab: BrowserTab) -> (Text?, Text) {
  tab.click("Cut a tune")
  (tab.attribute(css("#stage .pegs"), "d"), tab.value("Your tune"))
}
