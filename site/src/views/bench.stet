// The leg lies still here, under a chart of how crowded its pegs are.
import ../rules/chart { lowest_lane, pitch_at }
import ../rules/pitch { spell }
import ../state/player
import ../state/toolbox { Aim }
import ../state/workshop
import ./bench_chart { Crowding, Lanes }
import ./bench_geometry { Frame, leg_top, y_of }
import ./bench_keys { keyboard, steer }
import ./leg { Leg, units }
import ./note_colors { tint }
import ./pointer { is_plain_press, is_still_pressed }

pub view Bench(frame: Frame) {
  var hover: Aim? = none

  // In a new frame, a finger is over some other place, and the tool would sweep all the way to it.
  task end_gesture {
    restart on frame

    toolbox.finish()
  }

  // The pointer that's using the tool has the aim to itself.
  fn move_to(pointer: Int, aim: Aim) {
    if toolbox.pressing_pointer is some(other) and other != pointer { return }
    @hover = aim
    toolbox.move(pointer, aim)
  }

  fn press_key(event: KeyEvent) {
    aim = steer(frame, @hover, event.key) else return
    event.prevent_default()
    if event.key == " " and not event.repeat { toolbox.press(keyboard, aim) }
    move_to(keyboard, aim)
  }

  <div class="bench" style.--aspect={frame.width / frame.height}>
    <div class="verge"></div>
    <svg
      id="bench"
      viewBox="0 0 {frame.width} {frame.height}"
      tabindex="0"
      role="application"
      aria-label="The pegs. Aim with the arrow keys, and hold the space bar to use the tool"
      on.keydown={press_key(event)}
      on.keyup={if event.key == " " { toolbox.release(keyboard) }}
      on.blur={toolbox.finish()}
      on.pointerdown={if is_plain_press(event) { toolbox.press(event.id, frame.aim(event)) }}
      on.pointermove={
        if not is_still_pressed(event) { toolbox.release(event.id) }
        move_to(event.id, frame.aim(event))
      }
      on.pointerup={toolbox.release(event.id)}
      on.pointercancel={toolbox.release(event.id)}
      on.pointerleave={if toolbox.pressing_pointer is none { @hover = none }}
    >
      <Lanes frame={frame}/>
      <g transform="translate({frame.x_of(0)} {leg_top})">
        <Leg row={workshop.row} scale={frame.scale()}/>
      </g>
      <Crowding row={workshop.row} frame={frame}/>
      <path
        class="wing-arrow"
        d="M{frame.x_of(player.position).to_fixed(1)} {leg_top - 16.0}l-6-10h12Z"
      />
      if @hover is some(aim) { <Cursor frame={frame} aim={aim}/> }
    </svg>
  </div>
}

view Cursor(frame: Frame, aim: Aim) {
  x = frame.x_of(aim.place)
  half = if toolbox.tool is :crowd | :spread { units(aim.reach) * frame.scale() } else { 1.5 }

  <rect class="cursor" x={x - half} y="8" width={2.0 * half} height={leg_top - 8.0} rx="8"/>
  if toolbox.tool is :draw and pitch_at(aim.lane) is some(pitch) {
    y = max(y_of(aim.lane), 16.0)
    <circle cx={x + 26.0} cy={y} r="13" fill="{tint(pitch)}"/>
    <text class="aimed-note" x={x + 26.0} y={y + 4.0}>{spell(pitch)}</text>
  } else if toolbox.tool is :draw {
    <circle cx={x} cy={y_of(max(aim.lane, lowest_lane))} r="5" fill="#b5ccc0"/>
  }
}
