import test_tabs { BrowserTab, css, open_tab, wait }
import ../speaker { Speaker }
import ../steps {
  Listener, notes_on_leg, open_on_saved, pegs, played, points, scrape, text_of, twinkle_pegs, work,
  workbench,
}

with test_tabs, Speaker = Listener {}

const even_row = List.filled_by(100, i => 59 + 9 * i)

// On the bench, the row starts 100 units from the left.
fn leg_with_pegs(places: [F64]) -> BrowserTab {
  tab = open_tab("/")
  tab.click("Clear the leg")
  for place in places { work(tab, [(100.0 + place, 220.0)]) }
  tab
}

test "a tap adds one peg, which then clicks once" {
  tab = leg_with_pegs([500.0, 200.0, 200.0])
  expect pegs(tab) == [200, 500] and text_of(tab, "#peg-count") == "2 pegs"
  expect points(tab, "#stage .stout-pegs") == points(tab, "#stage .pegs")
  expect text_of(tab, "#hint") == "There’s no room for another peg there."
  scrape(tab, [900.0, 600.0])
  expect played().size == 1
}

test "drawing along a note's lane cuts that note, and the chart shows it there" {
  tab = leg_with_pegs([])
  work(tab, [(200.0, 162.0), (300.0, 162.0), (400.0, 118.0), (500.0, 85.0)])
  expect notes_on_leg(tab) == "C G C'" and text_of(tab, ".aimed-note") == "C'"
  dots = points(tab, ".crowding")
  expect [250.0, 350.0, 450.0].map(x => dots.first_where(dot => dot.0 > x)?.1)
    == [162.0, 118.0, 85.0]
}

// The dots that are below the lane of the lowest C.
fn low_dots(tab: BrowserTab) -> Int { points(tab, ".crowding").count(dot => dot.1 > 162.0) }

test "the chart leaves out a cut tune's breaths, even once the tune or some pegs have changed" {
  tab = open_tab("/")
  expect points(tab, ".crowding").size == 552 - 14 and low_dots(tab) == 0
  tab.click("Cut a tune")
  tab.type("Your tune", "B' . . C F# - - - - - - - - . E")
  for button in ["Cut the pegs", "New tune", "Draw the pegs", "Rub out"] { tab.click(button) }
  expect points(tab, ".crowding").size == pegs(tab).size - 4 and low_dots(tab) == 0

  // A missing peg really is a wrong note.
  tab.press_in(workbench, "space")
  expect low_dots(tab) == 1
}

test "the chart shows the wide gaps of a row that wasn't cut" {
  tab = open_tab("/")
  (pattern, wide_gaps) = each(("Even", 99), ("Chirps", 19))
  tab.click(pattern)
  expect low_dots(tab) == wide_gaps
}

test "rubbing out takes one peg with a tap, and a stretch with a drag" {
  tab = leg_with_pegs([100.0, 108.0, 300.0, 400.0, 600.0])
  tab.click("Rub out")
  work(tab, [(206.0, 220.0)])
  expect pegs(tab) == [100, 300, 400, 600]
  work(tab, [(550.0, 220.0), (350.0, 220.0)])
  expect pegs(tab) == [100, 600]
}

test "a tap of Rub out reaches 0.13 mm, and not 0.14" {
  tab = leg_with_pegs([500.0])
  tab.click("Rub out")
  work(tab, [(614.0, 220.0)])
  expect pegs(tab) == [500]
  work(tab, [(613.0, 220.0)])
  expect pegs(tab).is_empty()
}

test "a visit to the other panel keeps the tool, and ends a close-up" {
  tab = open_tab("/")
  for button in ["Rub out", "×12", "Cut a tune", "Draw the pegs"] { tab.click(button) }
  expect tab.texts(css(`.segmented [aria-pressed="true"]`)) == ["Rub out", "×1"]
}

test "crowding and spreading go on until the press ends" {
  tab = leg_with_pegs([480.0, 520.0, 700.0])
  tool = each("Crowd", "Spread")
  tab.click(tool)
  tab.finger_down(workbench, 600.0, 220.0)
  wait(1s)
  tab.cancel_touch()
  wait(1s)
  expect pegs(tab) == if tool == "Crowd" { [490, 510, 700] } else { [466, 534, 700] }
}

test "in a close-up, a peg goes where it's tapped" {
  tab = leg_with_pegs([])
  tab.click("×4")
  tab.type("Look along the leg", "100")
  work(tab, [(500.0, 220.0)])
  expect pegs(tab) == [850]
}

test "a bare leg says why it's silent, and a ready-made row fills it" {
  tab = leg_with_pegs([])
  expect text_of(tab, "#sound strong") == "No pegs, no song"
  tab.click("Even")
  expect pegs(tab) == even_row
  tab.click("Chirps")
  expect text_of(tab, "#peg-count") == "700 pegs"
  tab.click("Slide")
  heights = points(tab, ".crowding").map(dot => -dot.1.to_int_clamped())
  expect heights == heights.sorted() and heights.first() != heights.last()
}

// Presses in the G lane, 40% of the way across the bench, and goes to each of these places before
// it lifts. They're in pixels of the screen, to the right of where it landed.
fn slip(tab: BrowserTab, places: [Int], is_finger: Bool = true) {
  view_box = tab.attribute(workbench, "viewBox") else panic("the bench has no viewBox")
  width = view_box.words().list()[2].to_float() else panic("not a number")
  pixel = width / tab.bounding_box(workbench).width
  path = ([0] + places).map(place => (0.4 * width + F64(place) * pixel, 118.0))
  if not is_finger { return work(tab, path) }
  tab.finger_down(workbench, path[0].0, path[0].1)
  for (x, y) in path[1..] { tab.finger_move(workbench, x, y) }
  tab.finger_up()
}

const small_slips: List<List<Int>> = [[2], [7], [-7], [7, -7]]

test "on a phone, a tap that slips rubs out one peg" {
  set_time_limit(120s)
  tab = open_tab("/")
  tab.resize(390, 844)
  tab.click("Rub out")
  for places in small_slips {
    slip(tab, places)
    expect text_of(tab, "#peg-count") == "551 pegs"
    tab.click("Undo")
  }
}

test "a tap that slips draws one peg, at any magnification" {
  set_time_limit(120s)
  (width, is_finger) = each((390, true), (1280, false))
  tab = open_tab("/")
  tab.resize(width, 844)
  for zoom in ["×1", "×4", "×12"] {
    tab.click(zoom)
    for places in small_slips {
      tab.click("Clear the leg")
      slip(tab, places, is_finger: is_finger)
      expect text_of(tab, "#peg-count") == "1 peg"
    }
  }
}

test "on a phone, a drag of 20 pixels draws from where the finger landed" {
  tab = leg_with_pegs([])
  tab.resize(390, 844)
  slip(tab, [20])
  expect pegs(tab).size == 55 and pegs(tab).first() == 373
}

test "on any screen, a press that stays within 8 pixels does just what a still one does" {
  set_time_limit(120s)
  (width, is_finger) = (each(320, 699, 700, 1280), each(true, false))
  tab = open_tab("/")
  tab.resize(width, 900)

  // Rub out has Twinkle's pegs to work on, and Draw has a bare leg.
  for tool in ["Rub out", "Draw"] {
    tab.click(tool)
    if tool == "Draw" { tab.click("Clear the leg") }
    for zoom in ["×1", "×4", "×12"] {
      tab.click(zoom)
      if zoom != "×1" { tab.type("Look along the leg", "45") }
      before = pegs(tab).size
      slip(tab, [], is_finger: is_finger)
      after_tap = points(tab, "#stage .pegs")
      expect (after_tap.size - before).abs() == 1
      tab.click("Undo")
      slip(tab, [7, -7], is_finger: is_finger)
      expect points(tab, "#stage .pegs") == after_tap
      tab.click("Undo")
    }
  }
}

test "on any screen, a press that goes 8 pixels to either side is a drag" {
  set_time_limit(120s)
  (width, is_finger) = each((320, true), (768, true), (1280, false))
  tab = open_tab("/")
  tab.resize(width, 900)
  for last in [8, -8] {
    tab.click("Clear the leg")
    slip(tab, [7, last], is_finger: is_finger)
    expect pegs(tab).size > 1
  }
}

test "the keyboard can draw too" {
  tab = leg_with_pegs([])
  tab.press_in(workbench, "space")
  expect pegs(tab) == [500]
  for key in ["up", "up"] { tab.press(key) }
  tab.key_down("space")
  for _ in 0..3 { tab.press("right") }
  tab.key_up("space")
  tab.press("right")
  expect notes_on_leg(tab) == "E" and pegs(tab).last() == 529
}

test "a press that opens a menu uses no tool" {
  tab = leg_with_pegs([])
  tab.right_click(workbench)
  tab.key_down("ctrl")
  work(tab, [(300.0, 220.0)])
  expect pegs(tab).is_empty()
}

test "a press ends when the focus leaves the bench" {
  tab = leg_with_pegs([480.0, 520.0])
  tab.click("Crowd")
  tab.point_at(workbench, 600.0, 220.0)
  tab.pointer_down()
  tab.focus("Play")
  wait(1s)
  expect pegs(tab) == [480, 520] and tab.is_enabled("Undo")
}

test "a bumped mouse doesn't drag the keyboard's tool" {
  tab = open_tab("/")
  for button in ["Even", "Rub out"] { tab.click(button) }
  tab.focus(workbench)
  tab.key_down("space")
  tab.point_at(workbench, 110.0, 20.0)
  tab.key_repeat("space")
  expect pegs(tab).size == 99
}

test "in a close-up, a drag off the bench's edge leaves the pegs that are out of sight" {
  tab = open_tab("/")
  tab.resize(1920, 1200)
  for button in ["Even", "Rub out", "×4"] { tab.click(button) }
  tab.type("Look along the leg", "50")

  // The bench shows from 350 to 650.
  work(tab, [(600.0, 220.0), (1500.0, 220.0), (-300.0, 220.0)])
  expect pegs(tab) == even_row.filter(peg => peg < 350 or peg > 650)
}

type Upset = nothing | mouse_comes | mouse_goes | view_widens | view_slides

test "a tool changes just the pegs that it's led over, whatever happens on the way" {
  set_time_limit(120s)
  (is_by_key, upset) = (each(true, false), each(Upset.all))
  tab = open_tab("/")
  for button in ["Even", "Rub out", "×4"] { tab.click(button) }

  // The tool is led from 125 to 135, and then to 145.
  if is_by_key {
    tab.focus(workbench)
    tab.key_down("space")
    for _ in 0..4 { tab.press("right") }
  } else {
    tab.finger_down(workbench, 600.0, 220.0)
    tab.finger_move(workbench, 640.0, 220.0)
  }

  match upset {
    :nothing => {}
    :mouse_comes => tab.point_at(workbench, 1000.0, 20.0)
    :mouse_goes => for target in [workbench, "Even"] { tab.hover(target) }
    :view_widens => tab.press_in("×1", "enter")
    :view_slides => tab.type("Look along the leg", "100")
  }

  if is_by_key {
    for _ in 0..4 { tab.press_in(workbench, "right") }
  } else {
    tab.finger_move(workbench, 680.0, 220.0)
  }

  // A change of view ends the gesture.
  last = if upset is :view_widens | :view_slides { 131 } else { 140 }
  expect pegs(tab) == even_row.filter(peg => peg < 122 or peg > last)
}

test "the keyboard's aim still shows its height below the lowest note" {
  tab = open_tab("/")
  tab.press_in(workbench, "down")
  expect tab.count(css("#bench > circle")) == 1
}

test "in every lane, the keyboard's aim is shown at the height where it will draw" {
  tab = leg_with_pegs([])
  lane = each(-3..=13)
  tab.press_in(workbench, "right")
  for _ in 0..lane.abs() {
    tab.press(if lane < 0 { "down" } else { "up" })
  }

  shown = tab.attribute(css("#bench > circle"), "cy")?.to_float()
  tab.key_down("space")
  for _ in 0..2 { tab.press("right") }
  expect shown == points(tab, ".crowding")[0].1
}

test "on a bare leg, each tool that needs pegs has an excuse, and makes no step to undo" {
  tab = leg_with_pegs([])
  for (tool, excuse) in [
    ("Rub out", "There’s no peg there to rub out."),
    ("Crowd", "There are no pegs there that can move."),
    ("Spread", "There are no pegs there that can move."),
  ] {
    tab.click(tool)
    tab.click(workbench)
    expect text_of(tab, "#hint") == excuse
  }

  tab.click("Undo")
  expect pegs(tab).size == twinkle_pegs and tab.is_disabled("Undo")
}

test "an excuse goes once the row changes, and Undo doesn't bring it back" {
  tab = leg_with_pegs([200.0, 200.0])
  for button in ["Even", "Undo"] { tab.click(button) }
  expect text_of(tab, "#hint").starts_with("Tap to add one peg")
}

type Change = tap | clear | undo | redo
type Changes = List<Change> where it.size <= 6

test "there's an excuse just when a tap did nothing to the row as it is" (changes: Changes) {
  set_time_limit(120s)
  tab = open_on_saved(row: [5000000])
  var is_due = false
  for change in changes {
    before = pegs(tab)
    match change {
      :tap => tab.press_in(workbench, "space")
      :clear => if not before.is_empty() { tab.click("Clear the leg") }
      :undo => tab.press_in(workbench, "ctrl+z")
      :redo => tab.press_in(workbench, "ctrl+shift+z")
    }

    is_due = pegs(tab) == before and (is_due or change is :tap)
    expect tab.count(css("#hint strong")) == Int(is_due)
  }
}
