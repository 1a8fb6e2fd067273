// What the page tests do to the page, and how they read it back.
import test_tabs { BrowserTab, css, wait }

pub const stage = css("#stage")

// Drags across the stage through these points, in no time at all, and lets the leg catch up.
pub fn scrape(tab: BrowserTab, xs: [F64]) {
  tab.point_at(stage, xs[0], 330.0)
  tab.pointer_down()
  for x in xs[1..] { tab.point_at(stage, x, 330.0) }
  tab.pointer_up()
  wait(1s)
}

// How far the leg has slid, from 0 to 1000.
pub fn slid(tab: BrowserTab) -> Int {
  transform = tab.attribute(css(".sliding"), "transform") else panic("the leg has no place")
  x = transform.replace("translate(", "").cut(' ').0.to_float() else panic("not a number")
  (600.0 - x).round().to_int_clamped()
}
