// Turns clicks into samples. There's no oscillator here: each click is one tap on a wing that rings
// for a moment, and any pitch comes only from how quickly the taps follow each other.
import math { tau }
import ./ear { Heard, Rate }

// The clicks of one stretch of time. `start` and `end` are in microseconds.
pub data Passage { start: Int, end: Int, clicks: List<Heard> }

// One of the ways in which the wing rings. It fades to about a third in `decay` seconds.
data Mode { hertz: F64, decay: F64, strength: F64 }

const modes = [
  Mode { hertz: 290.0, decay: 0.0030, strength: 0.24 },
  Mode { hertz: 640.0, decay: 0.0020, strength: 0.28 },
  Mode { hertz: 1350.0, decay: 0.0014, strength: 0.30 },
  Mode { hertz: 2900.0, decay: 0.0007, strength: 0.26 },
]

const ringing_seconds = 0.025

// This takes in every rate that Web Audio allows.
pub type SampleRate = F64 where 3_000.0 <= it <= 768_000.0

// The samples run on past the passage's end, so that its last click rings out under the next one.
pub fn render(passage: Passage, sample_rate: SampleRate) -> List<F32> {
  taps = taps_of(passage, sample_rate)
  var samples = List.filled(taps.size, F32(0.0))
  for mode in modes { ring(edit samples, taps, mode, sample_rate) }
  samples
}

fn taps_of(passage: Passage, sample_rate: SampleRate) -> List<F64> {
  // Every click taps the wing at its own moment, however fast it comes.
  claim every click in passage.clicks { has_tap(result, click.time - passage.start, sample_rate) }

  seconds = F64(passage.end - passage.start) / 1_000_000.0 + ringing_seconds
  var taps = List.filled((seconds * sample_rate).to_int_clamped(), 0.0)
  for done, click in passage.clicks {
    invariant every tap in taps { tap >= 0.0 }
    invariant every earlier in passage.clicks[..done] {
      has_tap(taps, earlier.time - passage.start, sample_rate)
    }

    force = force_at(click.rate)

    // A tap is shared between two samples, since rounding it to one would roughen high notes.
    (index, late) = moment_of(u32(click.time - passage.start), sample_rate)
    taps[index] += force * (1.0 - late)
    taps[index + 1] += force * late
  }

  taps
}

spec fn has_tap(taps: [F64], microseconds: Int, sample_rate: SampleRate) -> Bool {
  elapsed = u32.of(microseconds) else return false
  index = moment_of(elapsed, sample_rate).0
  0 <= index < taps.size - 1 and (taps[index] >= 0.004 or taps[index + 1] >= 0.004)
}

// Fast clicks pile up, so each is softer.
fn force_at(rate: Rate) -> F64 {
  claim 0.01 <= result <= 1.01

  1.0 / (1.0 + rate / 120.0).sqrt()
}

// The last sample that isn't after a click, and how far the click is toward the next one.
fn moment_of(microseconds: u32, sample_rate: SampleRate) -> (Int, F64) {
  claim 0.0 <= result.1 <= 1.0

  moment = F64(microseconds) / 1_000_000.0 * sample_rate
  (moment.floor().to_int_clamped(), moment - moment.floor())
}

// This is a two-pole resonator, which answers each tap with a fading sine wave.
fn ring(edit samples: [F32], taps: [F64], mode: Mode, sample_rate: F64) {
  angle = tau * mode.hertz / sample_rate
  fade = (-1.0 / (mode.decay * sample_rate)).exp()
  (gain, feedback) = (mode.strength * angle.sin(), 2.0 * fade * angle.cos())
  var last = 0.0, before_last = 0.0
  for i, tap in taps {
    next = gain * tap + feedback * last - fade * fade * before_last
    samples[i] += F32(next)
    before_last = last
    last = next
  }
}
