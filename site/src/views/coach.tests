import test_tabs { BrowserTab, css, open_tab, wait }
import ../speaker { Speaker }
import ../steps { Listener, played, scrape, stage, stroke, tab_with_tune, take_hold, text_of, work }

with test_tabs, Speaker = Listener {}

// Practices a tune of four beats, with a speed for each note.
fn practice_at(tab: BrowserTab, speeds: [Int]) {
  tab.click("Practice")
  take_hold(tab)
  ends = [0, 94, 152, 210, 268]
  for i, speed in speeds { stroke(tab, ends[i], ends[i + 1], speed: speed) }
  tab.pointer_up()
  wait(200ms)
}

fn marks(tab: BrowserTab) -> List<Text> { tab.texts(css(".marked li")) }

fn stars_and_count(tab: BrowserTab, selector: Str) -> Text {
  "{tab.name_of(css("{selector} .stars"))}: {text_of(tab, selector)}"
}

test "the result has stars, a count, and each note's mark as a picture and in words" {
  set_time_limit(120s)
  tab = tab_with_tune("C bb F#' C")
  practice_at(tab, [125, 250, 500, 500])
  expect stars_and_count(tab, "#outcome") == "1 star: 1 of 4 notes were steady"
  expect tab.count(css("#outcome .earned")) == 1
  expect marks(tab) == ["C too slow", "B♭ steady", "F♯' too fast", "C too fast"]
  drawings =
    [1, 2, 3].map(n => tab.attribute(css(".marked li:nth-child({n}) path:first-of-type"), "d"))
  expect Set.of(drawings).size == 3
}

test "the result stays while she plays, and through all that changes neither row nor tune" {
  set_time_limit(120s)
  tab = tab_with_tune("C C C C")
  practice_at(tab, [500, 500, 500, 500])
  scrape(tab, [500.0, 900.0])
  expect played().size == 2 * 104
  for button in ["Play", "Cut the pegs", "Draw the pegs", "Rub out"] { tab.click(button) }
  work(tab, [(900.0, 220.0)])
  expect stars_and_count(tab, "#outcome") == "3 stars: 4 of 4 notes were steady"
}

test "the result goes at Practice, a reload or a change, and Undo doesn't bring it back" {
  set_time_limit(120s)
  tab = tab_with_tune("C C C C")
  practice_at(tab, [1000, 1000, 1000, 1000])
  expect marks(tab).size == 4
  match each("Practice", "reload", "tune", "row") {
    "Practice" => tab.click("Practice")
    "reload" => tab.reload()
    "tune" => for button in ["Rest", "Undo"] { tab.click(button) }
    else => for button in ["Draw the pegs", "Even", "Undo"] { tab.click(button) }
  }

  expect marks(tab).is_empty() and not tab.is_visible(css("#tally"))
}

test "the longest result fits just under the stage, and moves neither it nor the workshop" {
  set_time_limit(120s)
  tab = tab_with_tune("G#' ".repeat(17))
  (without, widths) = (open_tab("/", browser: "other"), [340, 390, 700, 1200, 1280])
  tab.set_frame_rate(25)
  tab.click("Practice")
  take_hold(tab)
  stroke(tab, 0, 1000, speed: 500)
  tab.pointer_up()
  wait(300ms)
  expect marks(tab) == List.filled(16, "G♯' steady")
  for width in widths {
    for window in [tab, without] { window.resize(width, 2000) }
    expect tab.bounding_box(stage) == without.bounding_box(stage)
    expect tab.bounding_box(css(".coach")).height == without.bounding_box(css(".coach")).height
    expect not tab.overflows_horizontally(css("html, .console, .coach, .marked, .marked b"))
    (picture, list) = (tab.bounding_box(stage), tab.bounding_box(css(".marked")))
    expect list.y + list.height - (picture.y + picture.height) < 270.0
  }
}
