import ./helpers { row_of }

test "pegs are kept in order, however they're added" {
  expect row_of([90_000, 10_000, 50_000]).pegs == [10_000, 50_000, 90_000]
}

test "a peg needs room on both sides" {
  var row = row_of([50_000])
  expect not row.add(each(0, 45_001, 50_000, 54_999))
  expect row.add(45_000) and row.add(55_000) and row.add(leg_length)
}

test "removing takes the pegs at both ends of the stretch" {
  var row = row_of([10_000, 20_000, 30_000, 40_000])
  row.remove(20_000, 30_000)
  expect row.pegs == [10_000, 40_000]
}

test "a sliding peg stops at its neighbors and at the ends of the leg" {
  var row = row_of([10_000, 50_000, 90_000])
  row.slide(1, 500_000)
  row.slide(0, -7)
  row.slide(2, 2 * leg_length)
  expect row.pegs == [1, 85_000, leg_length]
}

test "a move meets pegs in its own direction" {
  row = row_of([1, 20_000, leg_length])
  expect row.crossed(0, leg_length) == [1, 20_000, leg_length]
  expect row.crossed(leg_length, 0) == [leg_length, 20_000, 1]
}

test "stopping right on a peg doesn't cross it twice" {
  row = row_of([20_000])
  expect row.crossed(0, 20_000) == [20_000]
  expect row.crossed(20_000, 20_000).is_empty()
  expect row.crossed(20_000, 30_000).is_empty()
}
