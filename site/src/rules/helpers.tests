import ./row { Place, Row, leg_length }

// A row with a peg at each of these places that has room for one.
pub fn row_of(places: [Place]) -> Row {
  var made = Row()
  for place in places { _ = made.add(place) }
  made
}

// Evenly spaced pegs, all along the leg.
pub fn comb(gap: Int) -> Row { row_of(List.filled_by(leg_length / gap, i => (i + 1) * gap)) }
