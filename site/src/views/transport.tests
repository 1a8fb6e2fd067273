import test_tabs { css, open_tab, wait }
import ../speaker { Speaker }
import ../steps {
  Listener, move_hand, open_on_saved, open_tune_panel, played, scrape, slid, speed_slider,
  take_hold, text_of, twinkle_pegs,
}

with test_tabs, Speaker = Listener {}

test "Play sings the tune, and starts again once it has ended" {
  tab = open_tab("/")
  tab.click("Play")
  wait(150ms)
  expect text_of(tab, "#sound") == "The note C 131 clicks a second"
  wait(470ms)
  expect text_of(tab, "#sound") == "The note G 196 clicks a second"
  wait(5s)
  expect played().size == twinkle_pegs and text_of(tab, "#sound strong") == "Quiet"
  tab.click("Play")
  wait(5s)
  expect played().size == 2 * twinkle_pegs
}

test "Backward starts from the last note" {
  tab = open_tab("/")
  tab.click("Backward")
  wait(620ms)
  expect text_of(tab, "#sound") == "The note D 147 clicks a second"
  wait(4s)
  expect played().size == twinkle_pegs and slid(tab) == 0
}

// The rate of each run of clicks, where a pause of over 20 ms starts a new run.
fn rates_of_notes(times: [Int]) -> List<Int> {
  var rates = List<Int>(), first = 0
  for next in 1..=times.size {
    if next < times.size and times[next] - times[next - 1] <= 20_000 { continue }
    seconds = F64(times[next - 1] - times[first]) / 1_000_000.0
    rates.push((F64(next - 1 - first) / seconds).round().to_int_clamped())
    first = next
  }

  rates
}

test "Backward plays the backward secret's hidden tune" {
  tab = open_tune_panel()
  tab.set_frame_rate(10)
  for button in ["A backward secret", "Backward"] { tab.click(button) }
  wait(5s)
  (g, a, b, high_d) = (196, 220, 247, 294)
  expect played().size == 819 and rates_of_notes(played()) == [b, b, b, b, b, b, b, high_d, g, a, b]
}

test "the same pegs are clicks, a rattle or a note, as the stroke speeds up" {
  tab = open_tab("/")
  tab.type(speed_slider, "-60")
  tab.click("Play")
  wait(1s)
  expect text_of(tab, "#sound") == "Separate clicks 4 clicks a second"
  tab.type(speed_slider, "-24")
  wait(200ms)
  expect text_of(tab, "#sound") == "A rattle 33 clicks a second"
  tab.type(speed_slider, "-12")
  wait(100ms)
  expect text_of(tab, "#sound") == "The note C 65 clicks a second"
}

test "a steady stroke reaches the speaker in exact time, though the frames slow down and stall" {
  tab = open_tab("/")
  tab.click("Even")

  // This is four times concert pitch, the most for which the intervals are proved.
  tab.type(speed_slider, tab.attribute(speed_slider, "max") else panic("the slider has no end"))
  tab.click(each("Play", "Backward"))
  wait(200ms)
  tab.set_frame_rate(4)
  wait(3s)
  times = played()
  expect times == List.filled_by(100, i => times[0] + 9_000 * i)
}

test "stopping and going on neither loses a click nor repeats one" {
  tab = open_tab("/")
  tab.click("Play")
  wait(1s)
  tab.click("Stop")
  so_far = played().size
  wait(1s)
  expect played().size == so_far
  tab.click("Play")
  wait(4s)
  expect played().size == twinkle_pegs
}

test "taking hold of the leg stops the steady stroke" {
  tab = open_tab("/")
  tab.click("Play")
  scrape(tab, [500.0])
  expect tab.is_visible("Play") and played().is_empty()
}

test "a steady stroke takes the leg from the hand, which then can't drag it back" {
  tab = open_tab("/")
  take_hold(tab, x: 900.0)
  if each(true, false) { tab.press_in("Play", "enter") } else { tab.key_down("left") }
  tab.set_frame_rate(10)
  wait(1s)
  move_hand(tab, 899.0)
  tab.pointer_up()
  wait(4s)
  expect played().size == twinkle_pegs and slid(tab) == 1000
}

test "a button that's pressed right after a flick loses none of the flick's clicks" {
  tab = open_tab("/")
  take_hold(tab)
  move_hand(tab, 50.0)
  tab.pointer_up()
  tab.click("Backward")
  tab.set_frame_rate(10)
  wait(6s)
  expect played().size == 2 * twinkle_pegs
}

test "a button that says Stop while an arrow key is down doesn't start the song" {
  tab = open_tab("/")
  tab.focus(css(".stage"))
  tab.key_down("left")
  if tab.is_visible("Stop") { tab.click("Stop") }
  tab.key_up("left")
  wait(200ms)
  expect played().is_empty()
}

type Press = arrow(Direction) | button(Direction)
type Presses = List<Press> where it.size <= 4

test "whatever was pressed before, a button does what it says" (before: Presses, last: Direction) {
  set_time_limit(120s)
  tab = open_on_saved(row: [5000000])
  var held = Set<Text>()
  for press in before {
    match press {
      :arrow(direction) => {
        name = if direction is :forward { "left" } else { "right" }
        if held.has(name) {
          _ = held.swap_remove(name)
          tab.key_up(name)
        } else {
          _ = held.add(name)
          tab.focus(css(".stage"))
          tab.key_down(name)
        }
      }
      :button(direction) => tab.click(css(".play-{direction.name}"))
    }
  }

  label = text_of(tab, ".play-{last.name}")
  tab.click(label)
  from = slid(tab)
  wait(100ms)
  did = if slid(tab) > from { "Play" } else if slid(tab) < from { "Backward" } else { "Stop" }
  expect did == label
}
