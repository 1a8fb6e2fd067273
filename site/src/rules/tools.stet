// The ways in which the bench's tools change a row.
import ./row { Place, Row, least_gap, leg_length }

// Lays pegs `gap` apart on the way from one place to another, in place of those that were there.
// Returns the last one that it laid, which is where the drawing goes on from.
pub fn draw(edit row: Row, from: Place, to: Place, gap: Place) -> Place {
  require gap >= least_gap
  claim (to - result).abs() < gap

  // Drawing never harms a peg that's out of its way.
  claim every peg in (old row).pegs { is_in_the_way(peg, from, to) or row.pegs.has(peg) }

  // Nor does it put one there.
  claim every peg in row.pegs { is_in_the_way(peg, from, to) or (old row).pegs.has(peg) }

  // It does lay pegs, and leaves none but its own between where it starts and ends.
  claim (result - from) % gap == 0
  claim every place in 1..=leg_length {
    if from < place <= result or result <= place < from {
      row.pegs.has(place) == ((place - from) % gap == 0)
    }
  }

  var last = from
  while (to - last).abs() >= gap {
    invariant min(from, to) <= last <= max(from, to)

    if to > last {
      row.remove(last + 1, last + gap + least_gap - 1)
      last += gap
    } else {
      row.remove(last - gap - least_gap + 1, last - 1)
      last -= gap
    }

    _ = row.add(last)
  }

  last
}

spec fn is_in_the_way(peg: Int, from: Int, to: Int) -> Bool {
  min(from, to) - least_gap < peg < max(from, to) + least_gap
}

// Removes the one peg that's nearest to a place, if any is within reach.
pub fn pluck(edit row: Row, place: Place, reach: Place) {
  spec was_near = any peg in (old row).pegs { (peg - place).abs() <= reach }
  claim row.pegs.size == (old row).pegs.size - Int(was_near)
  claim every peg in (old row).pegs {
    row.pegs.has(peg)
      or every other in (old row).pegs { (peg - place).abs() <= (other - place).abs() }
  }

  nearest = row.pegs.min_by(peg => (peg - place).abs()) else return
  if (nearest - place).abs() <= reach { row.remove(nearest, nearest) }
}

// Nudges the pegs within reach toward a center, or away from it if `percent` is negative. The pull
// fades toward the edge of the reach, so an even row becomes a smooth slide.
pub fn crowd(edit row: Row, center: Place, reach: Place, percent: i8) {
  claim row.pegs.size == (old row).pegs.size
  claim every i, peg in (old row).pegs { (peg - center).abs() < reach or row.pegs[i] == peg }

  // Crowding never moves a peg away from the center, and spreading never moves one toward it.
  claim every i, peg in (old row).pegs {
    gain = (peg - center).abs() - (row.pegs[i] - center).abs()
    if percent >= 0 { gain >= 0 } else { gain <= 0 }
  }

  for index in 0..row.pegs.size {
    peg = row.pegs[index]
    nearness = reach - (center - peg).abs()
    if nearness > 0 {
      row.slide(index, peg + (center - peg) * nearness / reach * Int(percent) / 100)
    }
  }
}
