import ./helpers { lesson_of }

// Each of these ends a semitone higher than the one before.
fn nth_row(n: Int) -> List<Stretch> { lesson_of("C C C C{"#".repeat(n)}").stretches() }

test "a worse try keeps a row's best, and saves it from being forgotten" {
  var bests = Bests()
  for n in 1..=20 { bests.record(Best { row: nth_row(n), steady: 3 }) }
  bests.record(Best { row: nth_row(1), steady: 2 })
  expect bests.score_on(nth_row(2)) is not none
  bests.record(Best { row: nth_row(21), steady: 3 })
  for n in 1..=21 {
    expect bests.score_on(nth_row(n))
      == if n == 2 { none } else { some(Score { steady: 3, notes: 4 }) }
  }
}

test "two tunes share a best just when they cut the same pegs" {
  lessons = [
    "C D E F#", "c d e gb", "CDEF# . . .", "C D E F", "C D E F# -", "C D E . F#", ". C D E F#",
    "C D E F# G", "C D E F# .... .... .... G",
  ].map(written => lesson_of(written))
  for one in lessons {
    var bests = Bests()
    bests.record(Best { row: one.stretches(), steady: 1 })
    for other in lessons {
      expect (bests.score_on(other.stretches()) is not none) == (one.row == other.row)
    }
  }
}
