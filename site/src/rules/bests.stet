// The best that she has earned on each of the rows that were marked most recently.
import json { Json }
import ./cutter { Stretch }
import ./marks { Score }

const most_rows = 20

// A cut row is known by its notes' stretches. They give every peg, and take far less room.
pub data Best { row: List<Stretch>, steady: Size } where steady <= row.size

// The row that was marked last comes first.
pub type Bests { rows: List<Best> }
  claim @rows.size <= 20
  // allow(slow-guard): There are only 20 rows.
  claim every later in 0..@rows.size {
    every earlier in 0..later { @rows[earlier].row != @rows[later].row }
  }

pub Best is Json
pub Bests is Json

pub fn Bests.new() -> Bests { Bests { rows: [] } }

pub fn Bests.score_on(self, row: [Stretch]) -> Score? {
  claim (result is none) == every best in @rows { best.row != row }
  claim every best in @rows { best.row != row or result?.steady == best.steady }

  best = try @rows.first_where(best => best.row == row)
  Score { steady: best.steady, notes: best.row.size }
}

pub fn Bests.record(edit self, take earned: Best) {
  spec row = old earned.row
  spec before = (old self).score_on(row)?.steady else 0
  claim @rows[0].row == row and @rows[0].steady == max(old earned.steady, before)

  // The other rows keep their bests and their order, and only one that's 21st is forgotten.
  spec others = (old @rows).filter(best => best.row != row)
  claim @rows[1..] == others[..min(others.size, 19)]

  earned.steady = max(earned.steady, @score_on(earned.row)?.steady else 0)
  @rows.retain(best => best.row != earned.row)
  @rows.insert(0, earned)
  @rows.truncate(most_rows)
}
