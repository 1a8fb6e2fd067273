// The row of pegs on the leg. Lengths are whole nanometers, measured from the hip, so whether a peg
// has been crossed never depends on rounding.
import json { Json }

pub const leg_length = 10_000_000

// Two pegs that were any closer would touch.
pub const least_gap = 5_000

pub type Place = Int where 0 <= it <= leg_length

pub type Row { pub readonly pegs: List<Place> }
  // No peg is at the very start, where the wing couldn't get behind it.
  claim every peg in @pegs { peg > 0 }
  // allow(slow-guard): The leg has room for only 2,000 pegs.
  claim every later in 0..@pegs.size {
    every earlier in 0..later { @pegs[earlier] + least_gap <= @pegs[later] }
  }

pub Row is Json

pub fn Row.new() -> Row {
  claim result.pegs.is_empty()

  Row { pegs: [] }
}

// Returns false if there's no room for a peg there.
pub fn Row.add(edit self, place: Place) -> Bool {
  spec has_room = every peg in old @pegs { (peg - place).abs() >= least_gap }
  claim result == (place > 0 and has_room)
  claim if result { is_permutation(@pegs, old @pegs + [place]) } else { @pegs == old @pegs }

  if place == 0 or @pegs.any(peg => (peg - place).abs() < least_gap) { return false }
  index = @pegs.find_where(peg => peg > place) else @pegs.size
  @pegs.insert(index, place)
  true
}

// Removes the pegs from `low` to `high`, including any that are right on those places.
pub fn Row.remove(edit self, low: Int, high: Int) {
  claim @pegs == (old @pegs).filter(peg => peg < low or peg > high)

  @pegs.retain(peg => peg < low or peg > high)
}

// Slides one peg toward a place, and stops short of its neighbors and the ends of the leg.
pub fn Row.slide(edit self, index: Size, toward: Int) {
  require index < @pegs.size
  claim @pegs.size == old @pegs.size
  claim every other in 0..@pegs.size { other == index or @pegs[other] == (old @pegs)[other] }
  claim min(toward, old @pegs[index]) <= @pegs[index] <= max(toward, old @pegs[index])

  low = if index == 0 { 1 } else { @pegs[index - 1] + least_gap }
  high = if index == @pegs.size - 1 { leg_length } else { @pegs[index + 1] - least_gap }
  @pegs[index] = toward.clamp(low, high)
}

// A move crosses a peg if it ends on the other side of it. A wing that's right on a peg has just
// slipped past it, so stopping there and going on doesn't cross it twice.
pub fn crosses(from: Int, to: Int, peg: Int) -> Bool {
  claim result == (from < peg <= to or to < peg <= from)

  (from < peg) != (to < peg)
}

// The pegs that a move crosses, in the order in which it meets them.
pub fn Row.crossed(self, from: Place, to: Place) -> List<Place> {
  claim every place: Place {
    result.count(peg => peg == place)
      == if @pegs.has(place) and crosses(from, to, place) { 1 } else { 0 }
  }

  claim every peg in result { @pegs.has(peg) and crosses(from, to, peg) }
  claim every i in 1..result.size { (result[i - 1] < result[i]) == (from < to) }

  met = @pegs.filter(peg => crosses(from, to, peg))
  if from < to { met } else { met.reversed() }
}
