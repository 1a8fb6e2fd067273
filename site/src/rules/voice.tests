const sample_rate = 48_000.0

fn passage(start: Int, end: Int, times: [Int], rate: F64) -> Passage {
  Passage { start, end, clicks: times.map(time => Heard { time, rate }) }
}

// A fifth of a second of even clicks.
fn buzz(rate: Int) -> List<F32> {
  times = List.filled_by(rate / 5, i => i * 1_000_000 / rate)
  render(passage(0, 200_000, times, F64(rate)), sample_rate)
}

// The milliseconds at which a sound starts after a quiet.
fn onsets(samples: [F32]) -> List<Int> {
  var found = List<Int>(), last_loud = -1000
  for i, sample in samples {
    if sample.abs() < 0.05 { continue }
    if i - last_loud > 480 { found.push(i / 48) }
    last_loud = i
  }

  found
}

// How much the sound resembles itself `lag` samples later.
fn likeness(samples: [F32], lag: Int) -> Int {
  var sum = 0.0
  for i in 0..samples.size - lag { sum += F64(samples[i] * samples[i + lag]) }
  (sum * 1000.0).to_int_clamped()
}

test "each slow click is heard once, at its time, even at the edges of a passage" {
  slow = passage(1_000_000, 1_200_000, [1_000_000, 1_070_500, 1_200_000], 10.0)
  expect onsets(render(slow, sample_rate)) == [0, 70, 200]
}

// A slow model of one click, as a sum of fading sine waves.
fn sound_at(seconds: F64, click: Heard) -> F64 {
  age = max(0.0, seconds - F64(click.time) / 1_000_000.0)
  loudness = (120.0 / (120.0 + click.rate)).sqrt()
  modes.sum(
    mode => loudness * mode.strength * (-age / mode.decay).exp() * (tau * mode.hertz * age).sin()
  )
}

type Microsecond = Int where 0 <= it <= 4_000
type Pause = Int where 1 <= it <= 20_000
type Burst = List<(Microsecond, Pause)> where it.size <= 6

test "a click of any rate rings the wing once, at its own time" {
  click = Heard {
    time: each(0, 1_010, 4_000),
    rate: each(0.0, 131.0, 1_001.0, 20_000.0, 1_000_000.0),
  }

  card_rate = each(44_100.0, 48_000.0, 96_000.0)
  samples = render(Passage { start: 0, end: 4_000, clicks: [click] }, card_rate)
  var error = 0.0, energy = 0.0
  for i, sample in samples {
    // A resonator is one sample into its wave as soon as it's tapped.
    expected = sound_at(F64(i + 1) / card_rate, click)
    error += (F64(sample) - expected) * (F64(sample) - expected)
    energy += expected * expected
  }

  expect error < energy / 1_000.0
}

test "clicks that crowd together, even in one sample, sound like the sum of each alone" (
  burst: Burst,
) {
  clicks = burst.map(((time, pause)) => Heard { time, rate: 1_000_000.0 / F64(pause) })
  together = render(Passage { start: 0, end: 4_000, clicks }, 8_000.0)
  alone = clicks.map(click => render(Passage { start: 0, end: 4_000, clicks: [click] }, 8_000.0))
  for i, sample in together {
    expect F64(sample).is_near(alone.sum(samples => F64(samples[i])), 0.000_01)
  }
}

test "the fastest flick along the fullest row taps the wing once for each peg" {
  flick = passage(0, 100_000, List.filled_by(2_000, i => (i + 1) * 50), 20_000.0)
  expect (taps_of(flick, sample_rate).sum() / force_at(20_000.0)).is_near(2_000.0, 0.001)
}

test "fast clicks have the pitch of their rate" {
  rate = each(120, 200, 480)
  samples = buzz(rate)
  lags = List.filled_by(400, i => i + 60)
  expect lags.max_by(lag => likeness(samples, lag)) == 48_000 / rate
}

test "no rate is loud enough to distort, and the sound dies away" {
  samples = buzz(each(5, 145, 290, 640, 1350, 2900, 20_000))
  expect samples.all(sample => sample.abs() < 1.0)
  expect samples[samples.size - 1].abs() < 0.001
}
