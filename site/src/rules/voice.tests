const sample_rate = 48_000.0

fn passage(start: Int, end: Int, times: [Int], rate: F64) -> Passage {
  Passage { start, end, clicks: times.map(time => Heard { time, rate }) }
}

// A fifth of a second of even clicks.
fn buzz(rate: Int) -> List<F32> {
  times = List.filled_by(rate / 5, i => i * 1_000_000 / rate)
  render(passage(0, 200_000, times, F64(rate)), sample_rate)
}

// The milliseconds at which a sound starts after a quiet.
fn onsets(samples: [F32]) -> List<Int> {
  var found = List<Int>(), last_loud = -1000
  for i, sample in samples {
    if sample.abs() < 0.05 { continue }
    if i - last_loud > 480 { found.push(i / 48) }
    last_loud = i
  }

  found
}

// How much the sound resembles itself `lag` samples later.
fn likeness(samples: [F32], lag: Int) -> Int {
  var sum = 0.0
  for i in 0..samples.size - lag { sum += F64(samples[i] * samples[i + lag]) }
  (sum * 1000.0).to_int_clamped()
}

test "each slow click is heard once, at its time, even at the edges of a passage" {
  slow = passage(1_000_000, 1_200_000, [1_000_000, 1_070_500, 1_200_000], 10.0)
  expect onsets(render(slow, sample_rate)) == [0, 70, 200]
}

test "fast clicks have the pitch of their rate" {
  rate = each(120, 200, 480)
  samples = buzz(rate)
  lags = List.filled_by(400, i => i + 60)
  expect lags.max_by(lag => likeness(samples, lag)) == 48_000 / rate
}

test "no rate is loud enough to distort, and the sound dies away" {
  samples = buzz(each(5, 145, 290, 640, 1350, 2900, 20_000))
  expect samples.all(sample => sample.abs() < 1.0)
  expect samples[samples.size - 1].abs() < 0.001
}

test "passages are joined unless they'd be late, or far too early" {
  expect clock_offset(none, 2.0, 10.0).is_near(8.045, 0.0001)
  expect clock_offset(8.0, 2.02, 10.0) == 8.0
  expect clock_offset(8.0, 1.9, 10.0).is_near(8.145, 0.0001)
  expect clock_offset(8.0, 3.0, 10.0).is_near(7.045, 0.0001)
}
