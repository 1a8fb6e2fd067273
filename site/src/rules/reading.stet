// Reads the notes back out of a row's spacing, so its labels stay true however it was made.
import ./pitch { Pitch, semitones_at, steady_rate }
import ./row { Place, Row }

// A stretch of pegs whose gaps are all nearest to one pitch at the steady stroke.
pub data Run { key from: Place, to: Place, pitch: Pitch }

pub fn runs(row: Row) -> List<Run> {
  var found = List<Run>()
  for i in 1..row.pegs.size {
    (from, to) = (row.pegs[i - 1], row.pegs[i])
    pitch = Pitch.of(semitones_at(steady_rate(to - from))) else continue
    last = found.size - 1
    if last >= 0 and found[last].to == from and found[last].pitch == pitch {
      found[last].to = to
    } else {
      found.push(Run { from, to, pitch })
    }
  }

  found
}
