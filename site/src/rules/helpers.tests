import ./lesson { Lesson, lesson_for }
import ./row { Place, Row, leg_length }
import ./tune { parse }

// A row with a peg at each of these places that has room for one.
pub fn row_of(places: [Place]) -> Row {
  var made = Row()
  for place in places { _ = made.add(place) }
  made
}

// Evenly spaced pegs, all along the leg.
pub fn comb(gap: Int) -> Row { row_of(List.filled_by(leg_length / gap, i => (i + 1) * gap)) }

pub fn lesson_of(written: Str) -> Lesson { lesson_for(parse(written)) else panic("too few notes") }
