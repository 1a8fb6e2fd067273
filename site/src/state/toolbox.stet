// The bench's tools, the one that she has picked, and the gesture that's being made with it.
import ../rules/chart { gap_at }
import ../rules/row { Place, Row }
import ../rules/tools { crowd, draw, pluck }
import ./workshop

pub table Tool | label: Str | hint: Str {
  draw         | "Draw"     | "Tap to add one peg, or drag to draw a row. The higher you draw, the closer they stand."
  rub_out      | "Rub out"  | "Tap to take one peg away, or drag to clear a stretch."
  crowd        | "Crowd"    | "Press and hold to pull pegs together. Crowded pegs sing higher."
  spread       | "Spread"   | "Press and hold to push pegs apart. Pegs with more room sing lower."
}

// Where the pointer is. `reach` is how much of the leg it works on, which is less in a close-up.
// `screen_x` is in pixels, and the keyboard's aim has none.
pub data Aim { place: Place, lane: F64, reach: Place, screen_x: F64? = none }

// A tap of Rub out is meant for one peg, so it has only enough reach to forgive a near miss. That's
// about 13 pixels on a desktop.
fn Aim.tap_reach(self) -> Place { @reach / 6 }

// An arrow key moves the aim by an eighth of its reach.
fn Aim.half_a_key_step(self) -> Place { @reach / 16 }

// Until it's a drag, its aim stays where the press landed.
data Gesture { pointer: Int, aim: Aim, last_peg: Place, is_drag: Bool = false }

// This is 8 pixels, less what a browser may lose in rounding a pointer's places.
const least_drag = 7.999

// A finger slips as it taps, by as many pixels however much of the leg those stand for. A key has
// only to take half a step.
fn starts_drag(landed: Aim, aim: Aim) -> Bool {
  if landed.screen_x is some(from) and aim.screen_x is some(to) {
    (to - from).abs() >= least_drag
  } else {
    (aim.place - landed.place).abs() >= aim.half_a_key_step()
  }
}

pub var tool = Tool.draw
var gesture: Gesture? = none
pub live pressing_pointer = @gesture?.pointer

// The row that the last gesture failed to change. The excuse for that lasts until the row changes.
var unchanged: Row? = none
pub live changed_nothing = @unchanged == workshop.row

task forget_excuse {
  run while not @changed_nothing

  @unchanged = none
}

pub fn pick_up(chosen: Tool) {
  finish()
  @tool = chosen
  @unchanged = none
}

pub fn press(pointer: Int, aim: Aim) {
  @gesture = Gesture { pointer, aim, last_peg: aim.place }
  @unchanged = none
  var edited = copy workshop.row
  match @tool {
    :draw => _ = edited.add(aim.place)
    :rub_out => pluck(edit edited, aim.place, aim.tap_reach())
    :crowd | :spread => squeeze(edit edited, aim)
  }

  workshop.sketch(edited)
}

pub fn move(pointer: Int, aim: Aim) {
  if @gesture?.pointer != pointer { return }
  var edited = copy workshop.row
  edit current = @gesture else return
  if not current.is_drag and not starts_drag(current.aim, aim) { return }
  current.is_drag = true
  (from, to) = (current.aim.place, aim.place)
  match @tool {
    :draw => current.last_peg = draw(edit edited, current.last_peg, to, gap_at(aim.lane))
    :rub_out => edited.remove(min(from, to), max(from, to))
    :crowd | :spread => {}
  }

  current.aim = aim
  workshop.sketch(edited)
}

pub fn release(pointer: Int) {
  if @gesture?.pointer == pointer { finish() }
}

pub fn finish() {
  if @gesture.take() is none { return }
  if not workshop.replace_row(workshop.row) { @unchanged = workshop.row }
}

task keep_squeezing {
  run while @gesture is not none and @tool is :crowd | :spread

  loop {
    await sleep(25ms)
    current = @gesture else return
    var edited = copy workshop.row
    squeeze(edit edited, current.aim)
    workshop.sketch(edited)
  }
}

fn squeeze(edit edited: Row, aim: Aim) {
  crowd(edit edited, aim.place, aim.reach, if @tool is :crowd { 2 } else { -2 })
}
