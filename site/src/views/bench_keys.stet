// Aims the bench's tool by the keyboard.
import ../rules/chart { lane_pitches, lowest_lane }
import ../rules/row { leg_length }
import ../state/toolbox { Aim }
import ./bench_geometry { Frame }

// The keyboard acts as one more pointer, with an id that no real one has.
pub const keyboard = -2

// Where a key moves the aim to, if it's one of the bench's keys. The aim stays in view.
pub fn steer(frame: Frame, before: Aim?, key: Str) -> Aim? {
  (across, up) = match key {
    "ArrowLeft" => (-1, 0.0)
    "ArrowRight" => (1, 0.0)
    "ArrowUp" => (0, 1.0)
    "ArrowDown" => (0, -1.0)
    " " => (0, 0.0)
    else => return none
  }

  // A step across is a hundredth of what's shown.
  shown = leg_length / frame.zoom
  place = (before?.place else frame.from + shown / 2) + across * shown / 100
  lane = (before?.lane else 0.0) + up
  Aim {
    place: place.clamp(frame.from, frame.from + shown),
    lane: lane.clamp(lowest_lane, F64(lane_pitches.size - 1)),
    reach: frame.reach(),
  }
}
