// The chart over the leg, on which height stands for how crowded the pegs are. Height is in lanes.
// Lanes 0 to 13 are the piano's white keys, and each lane below 0 doubles the gap.
import ./pitch { Pitch, gap_for, semitones_at, steady_rate }
import ./row { Place, least_gap, leg_length }

pub const lane_pitches: List<Pitch> = [0, 2, 4, 5, 7, 9, 11, 12, 14, 16, 17, 19, 21, 23]

pub const lowest_lane = -3.0

// A drawing snaps to the white keys, so that any scribble is a melody.
pub fn pitch_at(lane: F64) -> Pitch? {
  if lane < -0.5 { return none }
  lane_pitches[lane.round().to_int_clamped(0, lane_pitches.size - 1)]
}

pub fn gap_at(lane: F64) -> Place {
  claim result >= least_gap

  if pitch_at(lane) is some(pitch) { return gap_for(pitch) }
  doublings = -max(lane, lowest_lane)
  (F64(gap_for(0)) * doublings.exp2()).to_int_clamped(least_gap, leg_length)
}

pub fn lane_of_gap(gap: Int) -> F64 {
  semitones = semitones_at(steady_rate(gap))
  if semitones >= 0 { return lane_of(min(semitones, 23)) }
  max(lowest_lane, (F64(gap_for(0)) / F64(gap)).log2())
}

// A sharp lies between two lanes.
pub fn lane_of(pitch: Pitch) -> F64 {
  lanes_below = F64(lane_pitches.count(other => other < pitch))
  if lane_pitches.has(pitch) { lanes_below } else { lanes_below - 0.5 }
}
