// Where the leg is scraped. The wing stays in the middle, and the leg slides under it.
import browser
import icons { Icon }
import ../rules/row { leg_length }
import ../rules/smoothing { Report }
import ../state/player { Direction }
import ../state/practice
import ../state/workshop
import ./firefly { Firefly }
import ./grasshopper { Grasshopper }
import ./leg { Leg, nanometers_a_unit, units }
import ./lens { Lens }
import ./pointer { is_plain_press, is_still_pressed }
import ./scenery { Meadow, Wing }
import ./song { Song }
import ./stage_geometry { handle_at, phone_width, row_y, stage_height, stage_width, wing_x }

fn press(event: PointerEvent) {
  if is_plain_press(event) { player.take_hold(event.id, event.client_x) }
}

fn drag(event: PointerEvent) {
  if is_still_pressed(event) {
    follow(event)
  } else if player.grip?.pointer == event.id {
    player.let_go(event.id)
  }
}

fn follow(event: PointerEvent) {
  held = player.grip else return
  if held.pointer != event.id { return }
  for (client_x, time_stamp) in path_of(event) {
    // This goes by the whole stage's width even on a phone, so a drag across it plays all the row.
    moved = (held.client_x - client_x) / event.width * F64(stage_width) * nanometers_a_unit
    player.pull(Report {
      place: (F64(held.place) + moved).round().to_int_clamped(),
      time: (time_stamp * 1000.0).round().to_int_clamped(0, Size.largest()),
    })
  }
}

// The place and time of each report. A browser joins a frame's reports into one event, and a quick
// hand may have turned around within it.
fn path_of(event: PointerEvent) -> List<(F64, F64)> {
  last = (event.client_x, event.time_stamp)
  raw = browser.event_of(event.handle)?.as<browser.PointerEvent>() else return [last]
  moves = raw.get_coalesced_events() catch _ { return [last] }
  moves.map(move => (move.client_x, move.time_stamp)) + [last]
}

// The tune reads from left to right, so it plays forward when the leg slides left.
table direction_of(key: Str) -> Direction? {
  "ArrowLeft"  => :forward
  "ArrowRight" => :backward
  else         => none
}

fn press_key(event: KeyEvent) {
  direction = direction_of(event.key) else return
  if event.alt or event.meta { return }
  event.prevent_default()

  // A key that's still down mustn't start a stroke again once something else has ended it.
  if event.repeat { return }
  player.hold_key(direction)
}

pub view Stage() {
  live slid = units(player.position)

  <div
    class="stage"
    class.held={player.grip is not none}
    style.--stage-width={stage_width}
    style.--stage-height={stage_height}
    style.--phone-width={phone_width}
    tabindex="0"
    role="application"
    aria-label="Drag, or hold the left or right arrow key, to scrape the leg"
    on.keydown={press_key(event)}
    on.keyup={if direction_of(event.key) is some(direction) { player.release_key(direction) }}
    on.blur={for direction in Direction.all { player.release_key(direction) }}
  >
    <svg
      id="stage"
      viewBox="0 0 {stage_width} {stage_height}"
      preserveAspectRatio="xMidYMid slice"
      role="img"
      aria-label="A grasshopper's hind leg, magnified, with its pegs against the wing"
      on.pointerdown={press(event)}
      on.pointermove={drag(event)}
      on.pointerup={
        follow(event)
        player.let_go(event.id)
      }
      on.pointercancel={player.let_go(event.id)}
    >
      <Meadow/>
      <Grasshopper stroke={F64(player.position) / F64(leg_length)}/>
      <g class="sliding" transform="translate({(F64(wing_x) - @slid).to_fixed(2)} {row_y})">
        <Leg row={workshop.row}/>
      </g>
      <Wing/>
      <Lens/>
      <Song clicks={player.ear.recent} now={player.now}/>
    </svg>
    <div class="handle" style.left="{handle_at(player.position)}%">
      <Icon name={icons.chevrons_left}/>
      "Drag"
      <Icon name={icons.chevrons_right}/>
    </div>
    if practice.phase is :trying(_) { <Firefly/> }
    // A touch screen allows no sound until a finger has lifted, so a first drag would be silent.
    if player.audio is :asleep {
      <button class="plain wake" on.click={player.wake()}>
        <span>"Tap to wake the grasshopper"</span>
      </button>
    }
  </div>
}
