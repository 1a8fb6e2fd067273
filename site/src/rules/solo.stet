// The forward stroke that plays one note of a cut tune by itself.
import ./bow { Click, SteadyStroke }
import ./cutter { cut, fits, is_peg_of, stretch_of }
import ./row { Place, Row, crosses }
import ./tune { Tune }

// The leg is bare for this far before a solo's first click, and after its last.
const margin = 15_000

pub data Solo { from: Place, to: Place } where from < to

// Returns none if there's no such note on the leg.
pub fn solo_for(tune: Tune, index: Size) -> Solo? {
  claim (result is none) == (index >= tune.notes.size or tune.notes[index].end > 16)
  claim if result is some(solo) {
    stretch = stretch_of(tune.notes[index])
    solo.from == stretch.first - 15_000 and solo.to == stretch.last + 15_000
  }

  note = try tune.notes.get(index)
  if not fits(note) { return none }
  stretch = stretch_of(note)
  Solo { from: stretch.first - margin, to: stretch.last + margin }
}

// When Play would have struck the peg before this note, if it reached the solo's start at `now`.
pub fn Solo.earlier_click_time(self, row: Row, speed: Place, now: Int) -> Int? {
  require speed > 0

  peg = try row.pegs.last_where(peg => peg <= @from)
  now - (@from - peg) * 1000 / speed
}

// On the row that the tune cuts, a solo crosses every peg of its own note, and none of any other.
pub proof fn a_solo_is_its_whole_note_and_no_more(tune: Tune, index: Size, place: Place) {
  claim if solo_for(tune, index) is some(solo) {
    (cut(tune).row.pegs.has(place) and crosses(solo.from, solo.to, place))
      == is_peg_of(tune.notes[index], place)
  }
}

// Two forward strokes at one speed, such as a solo and Play, take the same time from one peg to
// another, to within a microsecond, wherever and whenever each began.
pub proof fn a_solo_keeps_plays_time(
  solo: SteadyStroke,
  alone: (Click, Click),
  play: SteadyStroke,
  within: (Click, Click),
) {
  require solo.from < solo.to and play.from < play.to and solo.speed == play.speed
  require solo.makes(alone.0) and solo.makes(alone.1)
  require play.makes(within.0) and play.makes(within.1)
  require alone.0.peg == within.0.peg and alone.1.peg == within.1.peg
  claim ((alone.1.time - alone.0.time) - (within.1.time - within.0.time)).abs() <= 1
}
