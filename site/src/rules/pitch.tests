test "each gap sounds its own pitch at the steady stroke" {
  pitch = each(0..24)
  expect semitones_at(steady_rate(gap_for(pitch))) == pitch
}

expect steady_rate(gap_for(9)).is_near(220.0, 0.05)
expect [letter(semitones_at(55.0)), letter(semitones_at(1047.0))] == ["A", "C"]
expect [spell(6), spell(11), spell(12)] == ["F♯", "B", "C'"]
