import ./cutter { cut }
import ./helpers { comb }
import ./pitch { spell }
import ./tune { parse }

test "a tune that's written and cut reads back, as far as it fits" (pitches: List<Pitch>) {
  row = cut(parse(pitches.map(spell).join(" "))).row
  expect runs(row).map(run => run.pitch) == pitches[..min(pitches.size, 16)]
}

expect runs(comb(100_000)).is_empty()
