// A tune that can be practiced: the row that it cuts, and those of its notes that are on the leg.
import ./bow { Click }
import ./cutter { Stretch, cut, fits, stretch_of }
import ./marks { Mark, Score, Speed, judge }
import ./row { Place, Row }
import ./tune { Note, Tune }

pub const fewest_notes = 4

pub type Lesson { pub readonly row: Row, pub readonly notes: List<Note> }
  claim @notes.size >= 4
  claim every note in @notes { fits(note) }

pub fn lesson_for(tune: Tune) -> Lesson? {
  claim (result is none) == (tune.notes.count(note => note.end <= 16) < 4)
  claim if result is some(lesson) { lesson.notes == tune.notes.filter(note => note.end <= 16) }

  notes = tune.notes.filter(fits)
  if notes.size < fewest_notes { return none }
  Lesson { row: cut(tune).row, notes }
}

pub fn Lesson.stretches(self) -> List<Stretch> { @notes.map(note => stretch_of(note)) }

pub data MarkedNote { name: Text, mark: Mark }

pub fn score_of(notes: [MarkedNote]) -> Score {
  Score { steady: notes.count(note => note.mark is :steady), notes: notes.size }
}

// Returns none if the clicks came too quickly to judge.
pub fn Lesson.mark(self, clicks: [Click]) -> List<MarkedNote>? {
  // Nothing is marked unless every peg clicked once, from the first to the last.
  proved require clicks.map(click => click.peg) == @row.pegs

  marks = try judge(@notes.map(note => speed_of(note, clicks)))
  List.filled_by(marks.size, i => MarkedNote { name: @notes[i].name, mark: marks[i] })
}

fn speed_of(note: Note, clicks: [Click]) -> Speed {
  stretch = stretch_of(note)
  Speed {
    distance: stretch.last - stretch.first,
    time: time_of(stretch.last, clicks) - time_of(stretch.first, clicks),
  }
}

fn time_of(peg: Place, clicks: [Click]) -> Int {
  clicks.first_where(click => click.peg == peg)?.time else panic("every peg has clicked")
}
