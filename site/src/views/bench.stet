// The leg lies still here, under a chart of how crowded its pegs are.
import ../rules/chart { lane_of_gap, lane_pitches, lowest_lane, pitch_at }
import ../rules/cutter { is_breath }
import ../rules/pitch { spell }
import ../rules/row { Row, leg_length }
import ../state/hand { Aim }
import ../state/player
import ../state/workshop
import ./leg { Leg, nanometers_a_unit, units }
import ./note_colors { tint }
import ./pointer { is_plain_press, is_still_pressed }

const lane_height = 11.0
const leg_top = 228.0

// The part of the leg that's shown. It starts at the place `from`, which is drawn `left` units into
// a picture that's `width` wide, and takes up `span` units.
pub data Frame { width: F64, height: F64, left: F64, span: F64, zoom: Int, from: Int }

fn Frame.scale(self) -> F64 { @span * F64(@zoom) / units(leg_length) }

fn Frame.x_of(self, place: Int) -> F64 { @left + units(place - @from) * @scale() }

fn Frame.reach(self) -> Int { 800_000 / @zoom }

fn y_of(lane: F64) -> F64 { 162.0 - lane * lane_height }

// A drag can leave the bench, but its aim stays on the pegs that are shown.
fn Frame.aim(self, event: PointerEvent) -> Aim {
  (x, y) = (event.x * @width / event.width, event.y * @width / event.width)
  place = F64(@from) + (x.clamp(0.0, @width) - @left) / @scale() * nanometers_a_unit
  Aim {
    place: place.round().to_int_clamped(0, leg_length),
    lane: (y_of(0.0) - y) / lane_height,
    reach: @reach(),
    screen_x: event.client_x,
  }
}

// The keyboard acts as one more pointer, with an id that no real one has.
const keyboard = -2

// Where a key moves the aim to, if it's one of the bench's keys. The aim stays in view.
fn Frame.steer(self, before: Aim?, key: Str) -> Aim? {
  (across, up) = match key {
    "ArrowLeft" => (-1, 0.0)
    "ArrowRight" => (1, 0.0)
    "ArrowUp" => (0, 1.0)
    "ArrowDown" => (0, -1.0)
    " " => (0, 0.0)
    else => return none
  }

  shown = leg_length / @zoom
  place = (before?.place else @from + shown / 2) + across * shown / 100
  lane = (before?.lane else 0.0) + up
  Aim {
    place: place.clamp(@from, @from + shown),
    lane: lane.clamp(lowest_lane, F64(lane_pitches.size - 1)),
    reach: @reach(),
  }
}

pub view Bench(frame: Frame) {
  var hover: Aim? = none

  // In a new frame, a finger is over some other place, and the tool would sweep all the way to it.
  task end_gesture {
    restart on frame

    hand.finish()
  }

  // The pointer that's using the tool has the aim to itself.
  fn move_to(pointer: Int, aim: Aim) {
    if hand.pressing_pointer is some(other) and other != pointer { return }
    @hover = aim
    hand.move(pointer, aim)
  }

  fn press_key(event: KeyEvent) {
    aim = frame.steer(@hover, event.key) else return
    event.prevent_default()
    if event.key == " " and not event.repeat { hand.press(keyboard, aim) }
    move_to(keyboard, aim)
  }

  <div class="bench" style.--aspect={frame.width / frame.height}>
    <div class="verge"></div>
    <svg
      id="bench"
      viewBox="0 0 {frame.width} {frame.height}"
      tabindex="0"
      role="application"
      aria-label="The pegs. Aim with the arrow keys, and hold the space bar to use the tool"
      on.keydown={press_key(event)}
      on.keyup={if event.key == " " { hand.release(keyboard) }}
      on.blur={hand.finish()}
      on.pointerdown={if is_plain_press(event) { hand.press(event.id, frame.aim(event)) }}
      on.pointermove={
        if not is_still_pressed(event) { hand.release(event.id) }
        move_to(event.id, frame.aim(event))
      }
      on.pointerup={hand.release(event.id)}
      on.pointercancel={hand.release(event.id)}
      on.pointerleave={if hand.pressing_pointer is none { @hover = none }}
    >
      <Lanes frame={frame}/>
      <g transform="translate({frame.x_of(0)} {leg_top})">
        <Leg row={workshop.row} scale={frame.scale()}/>
      </g>
      <path class="crowding" d={crowding(workshop.row, frame)}/>
      <path
        class="wing-mark"
        d="M{frame.x_of(player.position).to_fixed(1)} {leg_top - 16.0}l-6-10h12Z"
      />
      if @hover is some(aim) { <Cursor frame={frame} aim={aim}/> }
    </svg>
  </div>
}

// A dot for each gap between two pegs. A breath has none, since it would look like a wrong note.
fn crowding(shown: Row, frame: Frame) -> Text {
  var dots = ""
  for i in 1..shown.pegs.size {
    (from, to) = (shown.pegs[i - 1], shown.pegs[i])
    x = frame.x_of((from + to) / 2)
    if frame.left <= x <= frame.width and not is_breath(from, to) {
      dots.add("M{x.to_fixed(1)} {y_of(lane_of_gap(to - from)).to_fixed(1)}h0")
    }
  }

  dots
}

view Lanes(frame: Frame) {
  for lane, pitch in lane_pitches key lane {
    y = y_of(F64(lane))
    <g fill="{tint(pitch)}">
      <rect
        x={frame.left}
        y={y - 5.0}
        width={frame.x_of(leg_length) - frame.left}
        height="10"
        opacity="0.16"
      />
      <text x={frame.left - 16.0 - F64(lane % 2 * 16)} y={y + 4.0}>{spell(pitch)}</text>
    </g>
  }
  <text x={frame.left - 32.0} y={y_of(lowest_lane + 1.0) + 4.0} fill="#b5ccc0">"low"</text>
}

view Cursor(frame: Frame, aim: Aim) {
  x = frame.x_of(aim.place)
  half = if hand.tool is :crowd | :spread { units(aim.reach) * frame.scale() } else { 1.5 }

  <rect class="cursor" x={x - half} y="8" width={2.0 * half} height={leg_top - 8.0} rx="8"/>
  if hand.tool is :draw and pitch_at(aim.lane) is some(pitch) {
    y = max(y_of(aim.lane), 16.0)
    <circle cx={x + 26.0} cy={y} r="13" fill="{tint(pitch)}"/>
    <text class="aimed-note" x={x + 26.0} y={y + 4.0}>{spell(pitch)}</text>
  } else if hand.tool is :draw {
    <circle cx={x} cy={y_of(max(aim.lane, lowest_lane))} r="5" fill="#b5ccc0"/>
  }
}
