fn sound_of(milliseconds: [Int], now: Int) -> Sound {
  var ear = Ear()
  _ = ear.hear(milliseconds.map(time => Click { peg: 1, time: time * 1000 }))
  ear.sound(now * 1000)
}

expect sound_of([], 0) == :silence
expect sound_of([0], 10) == :one_click
expect sound_of([0, 5, 3000], 3000) == :one_click
expect sound_of([0, 250], 300) == :separate_clicks(4.0)
expect sound_of([0, 40], 50) == :rattle(25.0)
expect sound_of([0, 5], 50) == :note(200.0)
expect sound_of([0, 5], 1100) == :silence

test "a breath between notes isn't a rattle" {
  expect sound_of([0, 5, 45], 45) == :note(200.0)
  expect sound_of([0, 5, 45, 85], 85) == :rattle(25.0)
}
