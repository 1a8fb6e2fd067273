// Cuts a row of pegs for a tune. Every beat gets the same length of leg, so a steady stroke keeps
// the tune's rhythm as well as its intervals.
import json { Json }
import ./bow { Click, SteadyStroke, time_follows_gap }
import ./pitch { gap_for, steady_speed }
import ./row { Place, Row, least_gap, leg_length }
import ./tune { Note, Tune }

pub const beats_on_leg = 16

const beat_length = 580_000

// The leg is bare at each end, so that a hand can get up to speed.
const run_up = (leg_length - beats_on_leg * beat_length) / 2

// Each note is bare at both ends too, or "C C" would sound like one long C.
const breath = 45_000

// `ran_off` is the position in the tune of the first note that didn't fit.
pub data Cut { row: Row, ran_off: Size? }

pub fn fits(note: Note) -> Bool {
  claim result == (note.end <= 16)

  note.end <= beats_on_leg
}

fn beat_place(beat: Int) -> Int { run_up + beat * beat_length }

// Whether a place is in a note's own stretch of the leg, and a whole number of its gaps along it.
pub spec fn is_peg_of(note: Note, place: Int) -> Bool {
  first = run_up + note.start * beat_length + breath
  limit = run_up + note.end * beat_length - breath
  first <= place <= limit and (place - first) % gap_for(note.pitch) == 0
}

// A note that's said to fit is never silent or clipped. It lies wholly on the leg, and has enough
// pegs to be heard as a pitch.
pub proof fn a_note_that_fits_can_be_heard(note: Note) {
  require fits(note)
  claim every place: Int { not is_peg_of(note, place) or 0 < place <= leg_length }
  claim every count in 0..25 {
    is_peg_of(note, run_up + note.start * beat_length + breath + count * gap_for(note.pitch))
  }
}

// One note's pegs, which stand `gap` apart.
pub data Stretch { first: Place, last: Place, gap: Place }

pub Stretch is Json

pub fn stretch_of(note: Note) -> Stretch {
  require fits(note)
  claim is_peg_of(note, result.first) and is_peg_of(note, result.last)
  claim every place: Place {
    not is_peg_of(note, place) or result.first <= place <= result.last
  }

  claim result.first < result.last and result.gap == gap_for(note.pitch)

  (first, limit) = (beat_place(note.start) + breath, beat_place(note.end) - breath)
  gap = gap_for(note.pitch)
  Stretch { first, last: limit - (limit - first) % gap, gap }
}

// Whether two pegs stand where a cut note would end, and where a later one would begin. It doesn't
// ask the written tune, which may have changed since the row was cut.
pub fn is_breath(from: Place, to: Place) -> Bool {
  // No gap that could be a note's is taken for one.
  claim if result { to - from > 4 * gap_for(0) }

  to - from >= 2 * breath
    and (run_up - breath - from).floor_mod(beat_length) < gap_for(0)
    and (to - run_up - breath).floor_mod(beat_length) == 0
}

pub proof fn notes_have_a_breath_between(note: Note, later: Note) {
  require note.end <= later.start and fits(later)
  claim is_breath(stretch_of(note).last, stretch_of(later).first)
}

// Whether a stroke makes these two clicks, on pegs that are 24 of a note's gaps apart. Every note
// that fits has that many.
spec fn spans(stroke: SteadyStroke, note: Note, clicks: (Click, Click)) -> Bool {
  (first, last) = clicks
  stroke.makes(first) and stroke.makes(last) and last.peg - first.peg == 24 * gap_for(note.pitch)
}

spec fn time_between(clicks: (Click, Click)) -> Int { (clicks.1.time - clicks.0.time).abs() }

// In either direction, and at up to four times concert pitch, the times that two notes take for
// their clicks are in the ratio of their gaps. One part in 5,000 is about a third of a cent.
pub proof fn a_steady_stroke_keeps_intervals(
  stroke: SteadyStroke,
  one: Note,
  one_clicks: (Click, Click),
  other: Note,
  other_clicks: (Click, Click),
) {
  require stroke.speed <= 4 * steady_speed
  require spans(stroke, one, one_clicks) and spans(stroke, other, other_clicks)

  spec ideal = time_between(one_clicks) * gap_for(other.pitch)
  claim (time_between(other_clicks) * gap_for(one.pitch) - ideal).abs() * 5_000 < ideal

  // Each time is within a microsecond of exact, and that's too little to spoil their ratio.
  time_follows_gap(stroke, one_clicks.0, one_clicks.1)
  time_follows_gap(stroke, other_clicks.0, other_clicks.1)
  rounding_keeps_ratio(
    stroke.speed,
    gap_for(one.pitch),
    time_between(one_clicks),
    gap_for(other.pitch),
    time_between(other_clicks),
  )
}

proof fn rounding_keeps_ratio(speed: Int, gap: Int, time: Int, other_gap: Int, other_time: Int) {
  require 0 < speed <= 10_000 and gap >= least_gap and other_gap >= least_gap
  require (time * speed - 24_000 * gap).abs() < speed
  require (other_time * speed - 24_000 * other_gap).abs() < speed
  claim (other_time * gap - time * other_gap).abs() * 5_000 < time * other_gap

  error = (other_time * gap - time * other_gap).abs()
  prove error * speed <= 10_000 * (gap + other_gap)
}

pub fn cut(tune: Tune) -> Cut {
  // The row has all the pegs of every note that fits, and no others.
  claim every place: Place {
    result.row.pegs.has(place) == any note in tune.notes { fits(note) and is_peg_of(note, place) }
  }

  // No note is lost without a word, and the one that's named is the first to be lost.
  claim every i, note in tune.notes { fits(note) == (i < (result.ran_off else tune.notes.size)) }
  claim if result.ran_off is some(index) { index < tune.notes.size }

  var row = Row()
  for index, note in tune.notes {
    if not fits(note) { return Cut { row, ran_off: index } }
    stretch = stretch_of(note)
    cut_run(edit row, stretch.first, stretch.last, stretch.gap)
  }

  Cut { row, ran_off: none }
}

// Adds evenly spaced pegs after all that the row has.
fn cut_run(edit row: Row, first: Place, limit: Place, gap: Int) {
  proved require first > 0 and gap >= least_gap
  proved require every peg in row.pegs { peg + least_gap <= first }
  claim every place: Place {
    row.pegs.has(place)
      == ((old row).pegs.has(place) or (first <= place <= limit and (place - first) % gap == 0))
  }

  var next: Int = first
  while next <= limit {
    invariant next >= first and (next - first) % gap == 0
    invariant every peg in row.pegs { peg + least_gap <= next }

    _ = row.add(next)
    next += gap
  }
}
