import ./hands { Device, Tenth, Waypoint, clicks_along }
import ./helpers { lesson_of }
import ./marks { Mark }
import ./songbook { Song }

// Each move is to a pixel, at so many pixels a second. Even one that goes nowhere takes a moment.
fn ending_of(moves: [(Int, Int)], written: Str = Song.twinkle.notes) -> Ending? {
  var attempt = Attempt(lesson_of(written))
  var path: List<Waypoint> = [Waypoint { time: 0.0, place: 0.0 }]
  for i, (pixel, speed) in moves {
    place = F64(pixel * 10_000)
    time = path[i].time + max(1.0, (place - path[i].place).abs() / F64(speed * 10))
    path.push(Waypoint { time, place })
  }

  mouse = Device { reports: 125, frames: 60, offset: 10 }
  attempt.hear(clicks_along(attempt.lesson.row, path, mouse))
}

fn marks_of(ending: Ending?) -> List<Mark> {
  some(:marked(notes)) = ending else return []
  notes.map(note => note.mark)
}

test "a hand that speeds up has its later notes marked too fast, and may then sweep back" {
  expect marks_of(ending_of([(558, 250), (1000, 375), (0, 5000)]))
    == List.filled(8, Mark.steady) + List.filled(6, Mark.too_fast)
}

test "going back ends a try only if a peg clicks" {
  expect ending_of([(500, 250), (490, 250), (1000, 250)]) == :unmarked(:went_backward)
  expect marks_of(ending_of([(500, 250), (498, 250), (1000, 250)])).size == 14
  expect marks_of(ending_of([(40, 250), (0, 250), (1000, 250)])).size == 14
}

expect ending_of([(956, 250)]) is none
expect ending_of([(1000, 125_000)]) == :unmarked(:too_quick)

type Stops = List<Tenth> where it.size <= 6

test "a wandering hand is marked if it passes the last peg before it goes back over one" (
  stops: Stops,
) {
  // The stops are 30 pixels apart, and the pegs are from 40.5 to 262.3.
  var hand = 0, expected = "going on"
  for stop in stops {
    if stop < hand and hand >= 2 { expected = "went back" }
    if stop >= 9 { expected = "marked" }
    if expected != "going on" { break }
    hand = stop
  }

  moves = stops.map(stop => (stop * 30, 250))
  found = match ending_of([(-2, 250)] + moves, written: "C C C C") {
    none => "going on"
    some(:marked(_)) => "marked"
    some(:unmarked(reason)) => if reason is :went_backward { "went back" } else { reason.name }
  }

  expect found == expected
}

fn reason_after(happenings: [Happening]) -> Reason? {
  var attempt = Attempt(lesson_of(Song.twinkle.notes))
  for happening in happenings {
    if attempt.notice(happening) is some(reason) { return reason }
  }

  none
}

test "letting go ends a try once she has moved the leg, unless her hand has reached the last peg" {
  last = 9_576_105
  expect reason_after([:took_hold(1), :pulled(0), :let_go(0)]) is none
  expect reason_after([:took_hold(1), :pulled(1), :pulled(0), :let_go(0)]) == :let_go_early
  expect reason_after([:took_hold(1), :pulled(last), :let_go(last - 1)]) == :let_go_early
  expect reason_after([:took_hold(1), :pulled(last), :let_go(last), :took_hold(1)]) is none
}

test "pressing a note ends a try, unless her hand has reached the last peg" {
  last = 9_576_105
  expect reason_after([:pressed_note(0)]) == :played_for_her
  expect reason_after([:took_hold(1), :pulled(last), :pressed_note(last - 1)]) == :played_for_her
  expect reason_after([:took_hold(1), :pulled(last), :pressed_note(last)]) is none
}

test "another pointer ends a try, unless the first only tapped" {
  expect reason_after([:took_hold(1), :let_go(0), :took_hold(2)]) is none
  expect reason_after([:took_hold(1), :took_hold(2)]) == :other_pointer
  expect reason_after([:took_hold(1), :pulled(9_600_000), :let_go(9_600_000), :took_hold(2)])
    == :other_pointer
}
