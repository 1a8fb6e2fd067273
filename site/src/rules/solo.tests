import ./bow { Bow }
import ./row { Row, leg_length }
import ./sample_tunes { Entry, write_tune }
import ./songbook { Song }
import ./tune { parse }

expect solo_for(parse(Song.twinkle.notes), 2) == Solo { from: 1_550_000, to: 2_064_690 }
expect solo_for(parse(Song.twinkle.notes), 14) is none
expect solo_for(parse("C ".repeat(17)), 16) is none
expect solo_for(parse("C ... .... .... .. D - -"), 1) is none

// All that the slider allows.
type Speed = Int where 55 <= it <= 10_000

fn steady_clicks(row: Row, from: Place, to: Place, speed: Speed, frame: Size) -> List<Click> {
  var bow = Bow(from), clicks = List<Click>()
  while bow.route.position != to { clicks.append(bow.glide(row, to, speed, frame)) }
  clicks
}

test "the solos of a tune, one after another, are the clicks that Play makes" (
  entries: List<Entry>,
  speed: Speed,
) {
  (written, meant) = write_tune(entries)
  tune = parse(written)
  row = cut(tune).row
  played = steady_clicks(row, 0, leg_length, speed, 100)
  var done = 0
  for index, note in meant {
    expect (solo_for(tune, index) is none) == (note.end > 16)
    solo = solo_for(tune, index) else continue
    alone = steady_clicks(row, solo.from, solo.to, speed, 17)
    within = played[done..done + alone.size]
    for i, click in alone {
      expect click.peg == within[i].peg
      expect ((click.time - alone[0].time) - (within[i].time - within[0].time)).abs() <= 1
    }

    done += alone.size
  }

  expect done == played.size
}
