// A pitch is nothing but a rate of clicks, so at one speed each pitch has its own gap between pegs.
import ./row { least_gap }

// Semitones above the C below middle C.
pub type Pitch = Int where 0 <= it < 24

// The stroke at which a row plays at concert pitch, in nanometers a millisecond.
pub const steady_speed = 2_500

const gaps = [
  19_111, 18_039, 17_026, 16_071, 15_169, 14_317, 13_514, 12_755, 12_039, 11_364, 10_726, 10_124,
  9_556, 9_019, 8_513, 8_035, 7_584, 7_159, 6_757, 6_378, 6_020, 5_682, 5_363, 5_062,
]

const names = ["C", "C♯", "D", "D♯", "E", "F", "F♯", "G", "G♯", "A", "A♯", "B"]

pub fn gap_for(pitch: Pitch) -> Int {
  claim least_gap <= result <= 20_000

  gaps[pitch]
}

spec fn twelfth_power(n: Int) -> Int {
  cube = n * n * n
  cube * cube * cube * cube
}

// A semitone is the twelfth root of two. So the twelfth power of the ratio of two gaps should be
// two to the power of their interval. Being within 1 part in 300 there is being within half a cent.
pub proof fn every_interval_is_in_tune() {
  claim every high in 0..24 {
    every low in 0..=high {
      ideal = twelfth_power(gap_for(high)) * (1 << (high - low))
      (twelfth_power(gap_for(low)) - ideal).abs() * 300 <= ideal
    }
  }
}

// The nearest note to a rate of clicks, in semitones as for a Pitch, but with no limits.
pub fn semitones_at(clicks_a_second: F64) -> Int {
  (21.0 + 12.0 * (clicks_a_second / 440.0).log2()).round().to_int_clamped(-200, 200)
}

// How many clicks a second a gap makes at the steady stroke.
pub fn steady_rate(gap: Int) -> F64 { F64(steady_speed) * 1000.0 / F64(gap) }

pub fn is_sharp(pitch: Pitch) -> Bool { pitch % 12 is 1 | 3 | 6 | 8 | 10 }

pub fn letter(semitones: Int) -> Text { names[semitones.floor_mod(12)] }

// The name as it's written in a tune, where a tick marks the upper octave.
pub fn spell(pitch: Pitch) -> Text {
  if pitch < 12 { letter(pitch) } else { "{letter(pitch)}'" }
}
