import test_tabs { BrowserTab, css, open_tab, wait }
import ../speaker { Speaker }
import ../steps {
  Listener, played, rate_after, scrape, stage, stroke, tab_with_tune, take_hold, text_of,
  twinkle_pegs, work,
}

with test_tabs, Speaker = Listener {}

// Practices a tune of four beats, with a speed for each note.
fn practice_at(tab: BrowserTab, speeds: [Int]) {
  tab.click("Practice")
  take_hold(tab)
  ends = [0, 94, 152, 210, 268]
  for i, speed in speeds { stroke(tab, ends[i], ends[i + 1], speed: speed) }
  tab.pointer_up()
  wait(200ms)
}

fn marks(tab: BrowserTab) -> List<Text> { tab.texts(css(".marked li")) }

fn stars_and_count(tab: BrowserTab, selector: Str) -> Text {
  "{tab.name_of(css("{selector} .stars"))}: {text_of(tab, selector)}"
}

test "the result has stars, a count, and each note's mark as a picture and in words" {
  set_time_limit(120s)
  tab = tab_with_tune("C bb F#' C")
  practice_at(tab, [125, 250, 500, 500])
  expect stars_and_count(tab, "#outcome") == "1 star: 1 of 4 notes were steady"
  expect tab.count(css("#outcome .earned")) == 1
  expect marks(tab) == ["C too slow", "B♭ steady", "F♯' too fast", "C too fast"]
  drawings =
    [1, 2, 3].map(n => tab.attribute(css(".marked li:nth-child({n}) path:first-of-type"), "d"))
  expect Set.of(drawings).size == 3
}

test "the result stays while she plays, and through all that changes neither row nor tune" {
  set_time_limit(120s)
  tab = tab_with_tune("C C C C")
  practice_at(tab, [500, 500, 500, 500])
  scrape(tab, [500.0, 900.0])
  expect played().size == 2 * 104
  for button in ["Play", "Cut the pegs", "Draw the pegs", "Rub out"] { tab.click(button) }
  work(tab, [(900.0, 220.0)])
  expect stars_and_count(tab, "#outcome") == "3 stars: 4 of 4 notes were steady"
}

test "a mouse or a finger plays a note among the marks, and the result and her best stay" {
  set_time_limit(120s)
  tab = open_tab("/")
  tab.set_frame_rate(25)
  tab.click("Practice")
  take_hold(tab)
  stroke(tab, 0, 558, speed: 500)
  stroke(tab, 558, 1000, speed: 750)
  tab.pointer_up()
  wait(1500ms)
  (before, best) = (marks(tab), tab.stored(:unsent, "fiddle-bests"))
  expect tab.is_visible("Press a note to hear it.") and played().size == twinkle_pegs
  for done, width in [1280, 390] {
    tab.resize(width, 800)
    place = tab.bounding_box(stage)
    note = "Play note 9, F, too fast"
    if width == 390 { tab.tap(note) } else { tab.click(note) }
    expect tab.name_of(css(`.marked [aria-current="true"]`)) == note
    wait(400ms)
    expect played().size == twinkle_pegs + 35 * (done + 1) and rate_after(played().size - 35) == 175
    expect stars_and_count(tab, "#outcome") == "2 stars: 8 of 14 notes were steady"
    expect stars_and_count(tab, "#best") == "2 stars: Your best 8 of 14"
    expect marks(tab) == before and tab.stored(:unsent, "fiddle-bests") == best
    expect tab.bounding_box(stage) == place and tab.is_visible("Clear the leg")
  }
}

test "a note is lit in the list and among the marks, wherever it was pressed" {
  set_time_limit(120s)
  tab = tab_with_tune("C D E F")
  practice_at(tab, [500, 500, 500, 500])
  for (label, number) in [("Play note 2, D", 2), ("Play note 3, E, steady", 3)] {
    tab.press_in(label, "enter")
    expect tab.count(css(".sounding")) == 2
    expect tab.count(css("li:nth-child({number}) .sounding")) == 2
  }

  wait(400ms)
  expect tab.count(css(".sounding")) == 0 and text_of(tab, "#tally") == "4 of 4 notes were steady"
}

test "the result goes at Practice, a reload or a change, and Undo doesn't bring it back" {
  set_time_limit(120s)
  tab = tab_with_tune("C C C C")
  practice_at(tab, [1000, 1000, 1000, 1000])
  expect marks(tab).size == 4
  match each("Practice", "reload", "tune", "row") {
    "Practice" => tab.click("Practice")
    "reload" => tab.reload()
    "tune" => for button in ["Rest", "Undo"] { tab.click(button) }
    else => for button in ["Draw the pegs", "Even", "Undo"] { tab.click(button) }
  }

  expect marks(tab).is_empty() and not tab.is_visible(css("#tally"))
}

test "the longest result fits just under the stage, and moves neither it nor the workshop" {
  set_time_limit(120s)
  tab = tab_with_tune("G#' ".repeat(17))
  (without, widths) = (open_tab("/", browser: "other"), [340, 390, 700, 1200, 1280])
  tab.set_frame_rate(25)
  tab.click("Practice")
  take_hold(tab)
  stroke(tab, 0, 1000, speed: 500)
  tab.pointer_up()
  wait(300ms)
  expect marks(tab) == List.filled(16, "G♯' steady")
  for width in widths {
    for window in [tab, without] { window.resize(width, 2000) }
    expect tab.bounding_box(stage) == without.bounding_box(stage)
    expect tab.bounding_box(css(".coach")).height == without.bounding_box(css(".coach")).height
    expect not tab.overflows_horizontally(css("html, .console, .coach, .marked, .marked b"))
    (picture, list) = (tab.bounding_box(stage), tab.bounding_box(css(".marked")))
    expect list.y + list.height - (picture.y + picture.height) < 270.0
  }
}

test "her best belongs to the pegs, and outlasts a worse try, Undo and a reload" {
  set_time_limit(120s)
  tab = tab_with_tune("C D E F")
  expect not tab.is_visible(css("#best"))
  practice_at(tab, [500, 500, 1000, 1000])
  expect stars_and_count(tab, "#best") == "2 stars: Your best 2 of 4"
  practice_at(tab, [500, 500, 500, 500])
  practice_at(tab, [500, 500, 1000, 1000])
  expect stars_and_count(tab, "#outcome") == "2 stars: 2 of 4 notes were steady"
  for change in ["Little lamb", "A"] {
    tab.click(change)
    expect not tab.is_visible(css("#best"))
    tab.click("Undo")
    expect stars_and_count(tab, "#best") == "3 stars: Your best 4 of 4"
  }

  tab.type("Your tune", "c d e f")
  tab.reload()
  expect stars_and_count(tab, "#best") == "3 stars: Your best 4 of 4"
}

// Her best on four Cs, as it's saved.
fn saved_best(steady: Int) -> Text {
  stretches = [0, 1, 2, 3].map(beat => {
    first = 405_000 + 580_000 * beat
    "\{\"first\":{first},\"last\":{first + 25 * 19_111},\"gap\":19111}"
  })

  "\{\"rows\":[\{\"row\":[{stretches.join(",")}],\"steady\":{steady}}]}"
}

test "a best from another tab doesn't end a try or clear Undo, and a worse try doesn't erase it" {
  set_time_limit(120s)
  tab = tab_with_tune("C C C C")
  tab.click("Practice")
  take_hold(tab)
  stroke(tab, 0, 152, speed: 500)
  tab.store(:unsent, "fiddle-bests", saved_best(3), is_heard: each(true, false))
  stroke(tab, 152, 268, speed: 1000)
  wait(200ms)
  expect text_of(tab, "#tally") == "2 of 4 notes were steady" and tab.is_enabled("Undo")
  expect text_of(tab, "#best") == "Your best 3 of 4"
}

test "bests that can't be read are set aside, and she keeps her row and tune" {
  set_time_limit(120s)
  tab = tab_with_tune("C C C C")
  damaged = each("chirp", saved_best(5))
  tab.store(:unsent, "fiddle-bests", damaged)
  tab.reload()
  expect not tab.is_visible(css("#best"))
  practice_at(tab, [500, 500, 500, 500])
  expect tab.stored(:unsent, "fiddle-bests") == saved_best(4)
  expect tab.stored(:unsent, "fiddle-bests.unread") == damaged
}

test "a try is still marked when nothing can be saved" {
  set_time_limit(120s)
  tab = tab_with_tune("C C C C")
  tab.set_storage_full(true)
  practice_at(tab, [500, 500, 500, 500])
  expect text_of(tab, "#tally") == "4 of 4 notes were steady" and played().size == 104
}
