// The chart over the bench's leg, which has a lane for each note and a dot for each gap.
import ../rules/chart { lane_of_gap, lane_pitches, lowest_lane }
import ../rules/cutter { is_breath }
import ../rules/pitch { spell }
import ../rules/row { Row, leg_length }
import ./bench_geometry { Frame, y_of }
import ./note_colors { tint }

pub view Lanes(frame: Frame) {
  for lane, pitch in lane_pitches key lane {
    y = y_of(F64(lane))
    <g fill="{tint(pitch)}">
      <rect
        x={frame.left}
        y={y - 5.0}
        width={frame.x_of(leg_length) - frame.left}
        height="10"
        opacity="0.16"
      />
      <text x={frame.left - 16.0 - F64(lane % 2 * 16)} y={y + 4.0}>{spell(pitch)}</text>
    </g>
  }
  <text x={frame.left - 32.0} y={y_of(lowest_lane + 1.0) + 4.0} fill="#b5ccc0">"low"</text>
}

pub view Crowding(row: Row, frame: Frame) { <path class="crowding" d={dots_of(row, frame)}/> }

// A dot for each gap between two pegs. A breath has none, since it would look like a wrong note.
fn dots_of(shown: Row, frame: Frame) -> Text {
  var dots = ""
  for i in 1..shown.pegs.size {
    (from, to) = (shown.pegs[i - 1], shown.pegs[i])
    x = frame.x_of((from + to) / 2)
    if frame.left <= x <= frame.width and not is_breath(from, to) {
      dots.add("M{x.to_fixed(1)} {y_of(lane_of_gap(to - from)).to_fixed(1)}h0")
    }
  }

  dots
}
