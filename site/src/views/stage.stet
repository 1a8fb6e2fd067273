// Where the leg is scraped. The wing stays in the middle, and the leg slides under it.
import browser
import icons { Icon }
import ../rules/row { Place, leg_length }
import ../state/player { Direction }
import ../state/workshop
import ./grasshopper { Grasshopper }
import ./leg { Leg, nanometers_a_unit, units }
import ./lens { Lens }
import ./pointer { is_plain_press }
import ./scenery { Meadow, Wing }
import ./song { Song }

const stage_width = 1200.0

// Which pointer holds the leg, and where they both were when it took hold.
data Grip { pointer: Int, client_x: F64, place: Place }

var grip: Grip? = none
var held_key: Direction? = none

// The newest finger takes over, so a release that was never reported can't leave the leg stuck.
fn take_hold(event: PointerEvent) {
  if not is_plain_press(event) { return }
  player.wake()
  player.stop()
  @grip = Grip { pointer: event.id, client_x: event.client_x, place: player.hand }
}

fn follow(event: PointerEvent) {
  held = @grip else return
  if held.pointer != event.id { return }
  for client_x in path_of(event) {
    moved = (held.client_x - client_x) / event.width * stage_width * nanometers_a_unit
    player.pull((F64(held.place) + moved).round().to_int_clamped(0, leg_length))
  }
}

// A browser reports one move a frame, and a quick hand may have turned around within it.
fn path_of(event: PointerEvent) -> List<F64> {
  raw = browser.event_of(event.handle)?.as<browser.PointerEvent>() else return [event.client_x]
  moves = raw.get_coalesced_events() catch _ { return [event.client_x] }
  moves.map(move => move.client_x) + [event.client_x]
}

fn let_go(event: PointerEvent) {
  player.wake()
  if @grip?.pointer == event.id { @grip = none }
}

// The tune reads from left to right, so it plays forward when the leg slides left.
table direction_of(key: Str) -> Direction? {
  "ArrowLeft"  => :forward
  "ArrowRight" => :backward
  else         => none
}

fn press_key(event: KeyEvent) {
  direction = direction_of(event.key) else return
  if event.alt or event.meta { return }
  event.prevent_default()
  player.start(direction)
  @held_key = direction
}

fn release_key() {
  if @held_key.take() is not none { player.stop() }
}

pub view Stage() {
  live slid = units(player.position)

  <div
    class="stage"
    class.held={@grip is not none}
    tabindex="0"
    role="application"
    aria-label="Drag, or hold the left or right arrow key, to scrape the leg"
    on.keydown={press_key(event)}
    on.keyup={if direction_of(event.key) == @held_key { release_key() }}
    on.blur={release_key()}
  >
    <svg
      id="stage"
      viewBox="0 0 1200 430"
      preserveAspectRatio="xMidYMid slice"
      role="img"
      aria-label="A grasshopper's hind leg, magnified, with its pegs against the wing"
      on.pointerdown={take_hold(event)}
      on.pointermove={follow(event)}
      on.pointerup={
        follow(event)
        let_go(event)
      }
      on.pointercancel={let_go(event)}
    >
      <Meadow/>
      <Song clicks={player.ear.recent} now={player.now}/>
      <Grasshopper stroke={F64(player.position) / F64(leg_length)}/>
      <g class="sliding" transform="translate({(600.0 - @slid).to_fixed(2)} 292)">
        <Leg row={workshop.row}/>
      </g>
      <Wing/>
      <Lens/>
    </svg>
    <div class="handle" style.left="{(1100.0 - @slid) / stage_width * 100.0}%">
      <Icon name={icons.chevrons_left}/>
      "Drag"
      <Icon name={icons.chevrons_right}/>
    </div>
    // A touch screen allows no sound until a finger has lifted, so a first drag would be silent.
    if player.audio is :asleep {
      <button class="plain wake" on.click={player.wake()}>
        <span>"Tap to wake the grasshopper"</span>
      </button>
    }
  </div>
}
