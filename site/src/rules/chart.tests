test "pegs show at the height where they were drawn" {
  lane = F64(each(-3..14))
  expect lane_of_gap(gap_at(lane)).is_near(lane, 0.001)
}

expect [pitch_at(3.6), pitch_at(99.0), pitch_at(-1.0)] == [7, 23, none]
expect gap_at(-99.0) == 8 * gap_for(0)
expect lane_of(6) == 3.5
