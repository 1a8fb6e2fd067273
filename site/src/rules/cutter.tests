import ./bow { Bow }
import ./tune { parse }

// Plays a row at a steady speed, and gives the rate of each unbroken run of clicks.
fn rates_heard(row: Row, from: Place, to: Place, speed: Place) -> List<Int> {
  var bow = Bow(), rates = List<Int>(), start = 0
  bow.lift(from)
  times = bow.glide(row, to, speed, 60_000).map(click => click.time)
  for i in 1..=times.size {
    if i < times.size and (times[i] - times[i - 1]) * speed < 50_000_000 { continue }
    rate = 1_000_000.0 * F64(i - 1 - start) / F64(times[i - 1] - times[start])
    rates.push(rate.round().to_int_clamped())
    start = i
  }

  rates
}

test "a steady stroke plays the tune, at any speed and in either direction" {
  row = cut(parse("C C E G A - A'")).row
  expect rates_heard(row, 0, leg_length, 2_500) == [131, 131, 165, 196, 220, 440]
  expect rates_heard(row, 0, leg_length, 5_000) == [262, 262, 330, 392, 440, 880]
  expect rates_heard(row, leg_length, 0, 2_500) == [440, 220, 196, 165, 131, 131]
}

test "sixteen beats fit, and the note on the seventeenth runs off" {
  full = cut(parse("CDEF CDEF CDEF CDEF"))
  over = cut(parse("CDEF CDEF CDEF CDEF G A"))
  expect full.ran_off is none and over.ran_off == 16
  expect over.row == full.row
}

test "a held note that only starts on the leg has run off" {
  expect cut(parse("C ... .... .... .. D - -")) == Cut { row: cut(parse("C")).row, ran_off: 1 }
}

test "rests after the last note needn't fit" {
  expect cut(parse("C .... .... .... .... ....")).ran_off is none
}
