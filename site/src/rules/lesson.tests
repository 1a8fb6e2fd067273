import ./hands { Device, Waypoint, clicks_along }
import ./helpers { lesson_of }
import ./sample_tunes { Entry, write_tune }
import ./songbook { Song }
import ./tune { parse }

expect lesson_for(parse("C D E")) is none
expect lesson_for(parse("C D E - - - - - - - - - - - - - F G")) is none
expect lesson_of("C ".repeat(17)).notes.size == 16

test "only the time from a note's first click to its last counts" {
  lesson = lesson_of("C C C C")
  var clicks = List<Click>()
  for i, peg in lesson.row.pegs {
    (note, within) = (i / 26, i % 26)
    taken = if within < 25 { within } else { [200_000, 200_000, 180_000, 225_000][note] }
    clicks.push(Click { peg, time: note * note * 1_000_000 + taken })
  }

  notes = lesson.mark(clicks) else panic("too quick")
  expect notes.map(note => note.mark) == [:steady, :steady, :too_fast, :too_slow]
  expect score_of(notes) == Score { steady: 2, notes: 4 }
}

// From a quarter of Play's usual speed to twice it.
type EvenSpeed = Int where 625 <= it <= 5_000

// The hand rests on the leg for a moment, and then stops just past the last peg.
fn even_stroke(row: Row, speed: EvenSpeed, rest: u8) -> List<Waypoint> {
  end = F64(row.pegs[row.pegs.size - 1] + 32_000 + 20 * speed)
  [
    Waypoint { time: -1.0, place: 0.0 },
    Waypoint { time: F64(rest), place: 0.0 },
    Waypoint { time: F64(rest) + end / F64(speed), place: end },
  ]
}

test "an even hand earns three stars on any tune, with any mouse and screen" (
  entries: List<Entry>,
  device: Device,
  speed: EvenSpeed,
  rest: u8,
) {
  (written, meant) = write_tune(entries)
  lesson = lesson_for(parse(written)) else return
  clicks = clicks_along(lesson.row, even_stroke(lesson.row, speed, rest), device)
  expect lesson.mark(clicks) == meant
    .filter(note => note.end <= 16)
    .map(note => MarkedNote { name: note.name, mark: :steady })
}

// A short first note is the hardest, since the leg has only the run-up in which to get up to speed.
test "an even hand earns three stars at the limits, even in whole pixels on a phone" {
  lesson = lesson_of(each(Song.twinkle.notes, "B' C C B'"))
  device = Device { reports: each(60, 125, 1000), frames: each(60, 144), offset: each(1, 10) }
  stroke = even_stroke(lesson.row, each(625, 5_000), each(0, 80))
  clicks = clicks_along(lesson.row, stroke, device, pixel: each(1, 32_000))
  expect score_of(lesson.mark(clicks) else panic("too quick")).stars() == 3
}
