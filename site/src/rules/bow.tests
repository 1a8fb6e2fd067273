import ./hands { Device, Tenth, Waypoint, clicks_along }
import ./helpers { comb, row_of }

// A waver shows most on this row.
fn fullest_row() -> Row { comb(5_000) }

fn pauses(clicks: [Click]) -> List<Int> {
  List.filled_by(clicks.size - 1, i => clicks[i + 1].time - clicks[i].time)
}

test "the clicks are the pegs that the hand crossed, in order, whatever times it reports" (
  tenths: List<Tenth>,
  moves: List<(Tenth, u8, Size)>,
) {
  tenth = leg_length / 10
  row = row_of(tenths.map(n => n * tenth))
  var bow = Bow(), heard = List<Click>(), expected = List<Int>(), hand = 0
  for (to, pause, time) in moves {
    bow.pull(Report { place: to * tenth, time })
    heard.append(bow.follow(row, pause))
    for n in hand + 1..=to { expected.push(n * tenth) }
    for n in reverse to + 1..=hand { expected.push(n * tenth) }
    hand = to
  }

  heard.append(bow.follow(row, 700 + 110 * moves.size))
  expect bow.route.is_done()
  expect heard.map(click => Int(click.peg)) == expected.filter(place => row.pegs.has(place))
  expect heard.is_empty() or pauses(heard).all(pause => pause >= 0)
}

test "a jump along the fullest row still gives each peg a moment of its own" {
  var bow = Bow()
  bow.pull(Report { place: leg_length, time: 0 })
  clicks = bow.follow(comb(5_000), 700)
  expect clicks.size == 2000
  expect pauses(clicks).all(pause => pause >= 49)
}

test "a steady hand gives a steady pitch, though it's reported in whole pixels" {
  row = comb(20_000)
  var bow = Bow(), clicks = List<Click>()
  for frame in 1..=200 {
    // This is 250 pixels a second, so the pegs should be 8 ms apart.
    bow.pull(Report { place: frame * 17 / 4 * 10_000, time: frame * 17_000 })
    clicks.append(bow.follow(row, 17))
  }

  expect pauses(clicks[50..]).all(pause => 7_920 <= pause <= 8_080)
}

test "a steady hand is level again after a stall" {
  row = comb(20_000)
  stall = each(3, 5, 8, 60)
  var bow = Bow(), clicks = List<Click>()
  for frame in 1..=200 {
    bow.pull(Report { place: frame * 40_000, time: frame * 16_000 })

    // Some frames before the 100th are missed, and the page makes up at most 100 ms of them.
    if frame == 100 {
      _ = bow.follow(row, min(16 * stall, 100))
    } else if frame <= 100 - stall or frame > 100 {
      heard = bow.follow(row, 16)
      if frame > 130 { clicks.append(heard) }
    }
  }

  expect pauses(clicks).all(pause => 7_999 <= pause <= 8_001)
}

test "a steady hand is level when its reports repeat a pixel" {
  row = comb(20_000)
  var bow = Bow(), clicks = List<Click>()
  for time in 1..=3000 {
    bow.pull(Report { place: time / 4 * 10_000, time: time * 1000 })
    if time % 17 == 0 { clicks.append(bow.follow(row, 17)) }
  }

  expect pauses(clicks[50..]).all(pause => 7_999 <= pause <= 8_001)
}

// Judges the last stretch of a path, from half a second into it until the leg has caught up.
fn expect_level_stroke(path: [Waypoint], device: Device) {
  (from, to) = (path[path.size - 2], path[path.size - 1])
  speed = (to.place - from.place) / (to.time - from.time)
  clicks = clicks_along(fullest_row(), path, device)
    .filter(click => F64(click.time) / 1000.0 >= from.time + 500.0)
  expect clicks.size >= 2
  for pause in pauses(clicks) {
    cents = 1200.0 * (F64(pause) / 1000.0 / (5_000.0 / speed.abs())).log2()
    expect cents.abs() <= 10.0
  }

  for click in clicks {
    crossed_at = from.time + (F64(click.peg) - from.place) / speed
    expect F64(click.time) / 1000.0 - crossed_at <= 160.0
  }
}

// Semitones from Play's usual speed. That's from a peg a second to the whole leg in half a second.
type Pace = Int where -108 <= it <= 36

fn speed_at(pace: Pace) -> F64 { 2_500.0 * (F64(pace) / 12.0).exp2() }

fn mirrored(path: [Waypoint]) -> List<Waypoint> {
  path.map(point => Waypoint { ..point, place: F64(leg_length) - point.place })
}

test "an even stroke is level, right up to where it stops or runs off the leg" (
  device: Device,
  pace: Pace,
) {
  path = [
    Waypoint { time: 0.0, place: 0.0 },
    Waypoint { time: 3500.0, place: 3500.0 * speed_at(pace) },
  ]
  expect_level_stroke(path, device)
  expect_level_stroke(mirrored(path), device)
}

test "an even stroke is level after a flick back, with or without a pause" (
  device: Device,
  pace: Pace,
  pause: u8,
) {
  start = 150.0 + F64(pause)
  path = [
    Waypoint { time: 0.0, place: F64(leg_length) },
    Waypoint { time: 150.0, place: 100_000.0 },
    Waypoint { time: start, place: 100_000.0 },
    Waypoint { time: start + 3500.0, place: 100_000.0 + 3500.0 * speed_at(pace) },
  ]
  expect_level_stroke(path, device)
  expect_level_stroke(mirrored(path), device)
}

// The hand overshoots the hip, and takes up to three quarters of a second to come back to it.
fn overshooting(pace: Pace, run_up: u8) -> List<Waypoint> {
  start = -3.0 * F64(run_up) * speed_at(pace)
  [
    Waypoint { time: 0.0, place: 500_000.0 },
    Waypoint { time: 200.0, place: start },
    Waypoint { time: 3700.0, place: start + 3500.0 * speed_at(pace) },
  ]
}

test "an even stroke is level when it begins past an end of the leg" (
  device: Device,
  pace: Pace,
  run_up: u8,
) {
  expect_level_stroke(overshooting(pace, run_up), device)
  expect_level_stroke(mirrored(overshooting(pace, run_up)), device)
}

test "a peg at the very end isn't struck while the leg waits for a hand that comes in" {
  device = Device { reports: 127, frames: 60, offset: 1 }
  expect_level_stroke(mirrored(overshooting(-3, 235)), device)
}

test "a hand that speeds up or slows down is heard to slide" (device: Device, is_rising: Bool) {
  // Its speed changes by an octave in each second, a hundredth at a time.
  octaves = if is_rising { 1.0 } else { -1.0 }
  var path: List<Waypoint> = [Waypoint { time: 0.0, place: 0.0 }]
  for step in 0..150 {
    speed = 2_500.0 * (octaves * F64(step) / 100.0).exp2()
    path.push(Waypoint { time: path[step].time + 10.0, place: path[step].place + 10.0 * speed })
  }

  // Each click has the pitch that the hand's speed gave from 0 to 0.16 of a second before it.
  clicks =
    clicks_along(fullest_row(), path, device).filter(click => 500_000 <= click.time <= 1_500_000)
  for i, pause in pauses(clicks) {
    stroked_at = (2_000.0 / F64(pause)).log2() / octaves
    expect 0.0 <= F64(clicks[i].time) / 1_000_000.0 - stroked_at <= 0.16
  }
}

test "a glide keeps exact time from one frame to the next, and stops at the end" {
  row = comb(20_000)
  var bow = Bow(), clicks = List<Click>()
  for _ in 0..300 { clicks.append(bow.glide(row, leg_length, 2_500, 17)) }
  expect pauses(clicks) == List.filled(499, 8_000)
  expect bow.route.position == leg_length
}
