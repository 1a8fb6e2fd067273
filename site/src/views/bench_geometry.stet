// Where things are on the bench, in the units of its picture, and which picture a screen gets.
import ../rules/row { leg_length }
import ../state/toolbox { Aim }
import ./leg { nanometers_a_unit, units }

// The chart's lanes go up from the lowest C's. The room between that and the row of pegs is for the
// gaps that are too wide to be notes.
const lane_height = 11.0
const lowest_c_y = 162.0
pub const leg_top = 228.0

pub fn y_of(lane: F64) -> F64 { lowest_c_y - lane * lane_height }

// The part of the leg that's shown. It starts at the place `from`, which is drawn `left` units into
// a picture that's `width` wide, and takes up `span` units.
pub data Frame { width: F64, height: F64, left: F64, span: F64, zoom: Int = 1, from: Int = 0 }

// The leg is at the stage's scale here. The margins are for the lanes' names and the knee.
const wide = Frame { width: 1200.0, height: 360.0, left: 100.0, span: 1000.0 }

// A phone gets a narrower picture, and not a shrunken one, so that its labels can still be read.
// Its leg is smaller, and needs less room under the pegs.
const upright = Frame { width: 440.0, height: 290.0, left: 40.0, span: 365.0 }

// That goes for a phone on its side too, and for any window that's too short for the wide picture.
const narrow_screen = "(width < 700px), (width < 1200px) and (height < 500px), (height < 360px)"

var is_narrow = false

// This runs even while the bench isn't shown, so that it comes back at the right size.
task watch_screen {
  loop {
    @is_narrow = Window.matches_media(narrow_screen)
    await Window.wait_for(["resize"])
  }
}

// The frame for this screen. A close-up is that far along the part of the leg that it can't show.
pub fn frame_for(zoom: Int, percent_along: Int) -> Frame {
  whole = if @is_narrow { upright } else { wide }
  Frame { ..whole, zoom, from: (leg_length - leg_length / zoom) * percent_along / 100 }
}

pub fn Frame.scale(self) -> F64 { @span * F64(@zoom) / units(leg_length) }

pub fn Frame.x_of(self, place: Int) -> F64 { @left + units(place - @from) * @scale() }

// A tool reaches 0.8 mm to each side, and less in a close-up, so that it looks as wide in any view.
pub fn Frame.reach(self) -> Int { 800_000 / @zoom }

// A drag can leave the bench, but its aim stays on the pegs that are shown.
pub fn Frame.aim(self, event: PointerEvent) -> Aim {
  (x, y) = (event.x * @width / event.width, event.y * @width / event.width)
  place = F64(@from) + (x.clamp(0.0, @width) - @left) / @scale() * nanometers_a_unit
  Aim {
    place: place.round().to_int_clamped(0, leg_length),
    lane: (y_of(0.0) - y) / lane_height,
    reach: @reach(),
    screen_x: event.client_x,
  }
}
