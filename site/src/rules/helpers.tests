import ./row { Place, Row }

// A row with a peg at each of these places that has room for one.
pub fn row_of(places: [Place]) -> Row {
  var made = Row()
  for place in places { _ = made.add(place) }
  made
}
