// The leg trails a little behind the hand, and this is the way that it still has to go. It visits
// every place where the hand turned around, so no peg is skipped, however fast the hand was.
import ./row { Place, Row, crosses }

pub type Route { pub readonly position: Place, stops: List<Place> }

// How many times a trip through these stops crosses a place.
spec fn crossings(from: Int, stops: [Place], place: Int) -> Int {
  first = stops.first() else return 0
  Int(crosses(from, first, place)) + crossings(first, stops[1..], place)
}

proof fn one_more_stop(from: Place, stops: [Place], to: Place) {
  claim every place: Place {
    crossings(from, stops + [to], place)
      == crossings(from, stops, place) + Int(crosses(stops.last() else from, to, place))
  }

  if stops.size > 0 { one_more_stop(stops[0], stops[1..], to) }
}

// How many times the hand has crossed a place that the leg has yet to cross.
pub spec fn Route.owed(self, place: Place) -> Int { crossings(@position, @stops, place) }

spec fn trip_length(from: Int, stops: [Place]) -> Int {
  claim result >= 0

  first = stops.first() else return 0
  (first - from).abs() + trip_length(first, stops[1..])
}

// How far behind the leg is. A stop can cut a step short, so each counts as one more `step`.
pub spec fn Route.lag(self, step: Place) -> Int {
  trip_length(@position, @stops) + step * @stops.size
}

pub fn Route.new(position: Place) -> Route {
  claim result.position == position and result.is_done()

  Route { position, stops: [] }
}

// Where the hand is, and so where the leg will come to rest.
pub fn Route.end(self) -> Place { @stops.last() else @position }

pub fn Route.is_done(self) -> Bool {
  claim if result {
    @position == @end() and every place: Place { @owed(place) == 0 }
  }

  @stops.is_empty()
}

pub fn Route.length(self) -> Int {
  var length = 0, from = @position
  for stop in @stops {
    length += (stop - from).abs()
    from = stop
  }

  length
}

pub fn Route.extend(edit self, to: Place) {
  claim @position == old @position and @end() == to
  claim every place: Place {
    @owed(place) == (old self).owed(place) + Int(crosses(old @end(), to, place))
  }

  end = @end()
  if to == end { return }

  // A stop that's on the way is dropped, so that the leg doesn't hesitate there.
  if @stops.pop() is some(last) {
    proof one_more_stop(@position, @stops, last)
    if (@end() < last) != (last < to) { @stops.push(last) }
  }

  proof one_more_stop(@position, @stops, to)
  @stops.push(to)
}

// Moves the leg as far as `distance` toward its next stop, and returns the pegs that it crosses.
pub fn Route.advance(edit self, row: Row, distance: Place) -> List<Place> {
  claim @end() == old @end() and (@position - old @position).abs() <= distance
  claim every place: Place {
    result.count(peg => peg == place)
      == if row.pegs.has(place) { (old self).owed(place) - @owed(place) } else { 0 }
  }

  claim every peg in result { crosses(old @position, @position, peg) }
  claim every i in 1..result.size {
    (result[i - 1] - old @position).abs() <= (result[i] - old @position).abs()
  }

  claim every step in 0..=distance { @is_done() or @lag(step) <= (old self).lag(step) - step }
  claim every step: Place { @lag(step) <= (old self).lag(step) }
  claim if (old self).is_done() { @is_done() }

  stop = @stops.first() else return []
  from = @position
  @position = stop.clamp(from - distance, from + distance)
  if @position == stop { _ = @stops.remove(0) }
  row.crossed(from, @position)
}
