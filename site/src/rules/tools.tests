import ./helpers { comb, row_of }

test "drawing replaces the pegs that it passes over, in either direction" {
  var row = row_of([10_000, 35_000, 62_000, 90_000])
  expect draw(edit row, 20_000, 70_000, 20_000) == 60_000
  expect row.pegs == [10_000, 40_000, 60_000, 90_000]
  expect draw(edit row, 60_000, 25_000, 15_000) == 30_000
  expect row.pegs == [10_000, 30_000, 45_000, 60_000, 90_000]
}

test "plucking takes only the nearest peg, and only within reach" {
  var row = row_of([10_000, 20_000, 30_000])
  pluck(edit row, 22_000, 50_000)
  pluck(edit row, 90_000, 50_000)
  expect row.pegs == [10_000, 30_000]
}

test "crowding draws pegs in from both sides, and spreading pushes them out" {
  var crowded = row_of([100_000, 150_000, 250_000]), spread = row_of([100_000, 150_000, 250_000])
  crowd(edit crowded, 200_000, 100_000, 10)
  crowd(edit spread, 200_000, 100_000, -10)
  expect crowded.pegs == [100_000, 152_500, 247_500]
  expect spread.pegs == [100_000, 147_500, 252_500]
}

test "pegs that are crowded for a long time end up side by side" {
  var row = comb(100_000)
  for _ in 0..300 { crowd(edit row, 5_000_000, 800_000, 5) }
  expect row.pegs[48..51] == [4_995_000, 5_000_000, 5_005_000]
}
