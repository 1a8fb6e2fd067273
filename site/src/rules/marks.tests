// These are Cs, whose pegs span 25 gaps.
fn marks_for(microseconds: [Size]) -> List<Mark>? {
  judge(microseconds.map(time => Speed { distance: 25 * 19_111, time }))
}

test "a note is steady from 90% to 110% of the slower middle speed" {
  expect marks_for([200_000, 200_000, 180_000, 225_000]) == [:steady, :steady, :too_fast, :too_slow]
  expect marks_for([198_000, 198_000, 180_000, 220_000]) == [:steady, :steady, :steady, :steady]
  expect marks_for([198_000, 198_000, 179_999, 220_001]) == [:steady, :steady, :too_fast, :too_slow]
  expect marks_for([300_000, 250_000, 200_000, 150_000])
    == [:too_slow, :steady, :too_fast, :too_fast]
}

test "a tempo of five times Play's speed is judged, and any quicker one isn't" {
  expect marks_for([1, 1, 38_222, 900_000]) == [:too_fast, :too_fast, :steady, :too_slow]
  expect marks_for([1, 1, 38_221, 900_000]) is none
}

test "a note that takes years is only too slow" {
  expect marks_for([200_000, Size.largest(), 200_000]) == [:steady, :too_slow, :steady]
}

expect [1, 2, 3, 4].map(steady => Score { steady, notes: 4 }.stars()) == [1, 2, 2, 3]
expect [2, 3].map(steady => Score { steady, notes: 5 }.stars()) == [1, 2]

// Few speeds are drawn, so that there are many ties, and many notes right on a limit.
type Hundreds = Int where 16 <= it <= 24
type Length = Int where 1 <= it <= 400

test "notes of any length are marked as sorting their speeds would mark them" (
  notes: List<(Hundreds, Length)>,
) {
  if notes.is_empty() { return }
  tempo = notes.map(note => Int(note.0)).sorted()[(notes.size - 1) / 2]
  expected = notes.map(note => {
    if note.0 * 10 < tempo * 9 { return Mark.too_slow }
    if note.0 * 10 > tempo * 11 { Mark.too_fast } else { Mark.steady }
  })

  speeds = notes.map(((speed, ms)) => Speed { distance: speed * 100 * ms, time: ms * 1000 })
  expect judge(speeds) == expected
}
