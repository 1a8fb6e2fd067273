// Where things are on the stage, in the units of its picture. One unit is a pixel on a desktop. The
// style sheets get these numbers from their views, as variables.
import ../rules/row { leg_length }
import ./leg { units }

pub const stage_width = 1200
pub const stage_height = 430

// The wing meets the pegs in the middle, so the leg has as much room to slide either way.
pub const wing_x = stage_width / 2

// The row of pegs stands on this line, with its tips just touching the wing.
pub const row_y = 292

// The handle travels as far as the row is long, and this leaves it the same margin at each end.
const handle_start = (F64(stage_width) + units(leg_length)) / 2.0

// How far across the stage the handle is, in percent, once the leg has slid this far.
pub fn handle_at(place: Int) -> F64 { (handle_start - units(place)) / F64(stage_width) * 100.0 }

// The singer perches in the top right corner, clear of the glass.
pub const singer_x = 1072
pub const singer_y = 136

// The song starts in front of the singer's face, and its oldest dots have just left the stage.
pub const song_start = singer_x - 102
pub const song_end = -10

// A phone shows just this much of the middle of the stage, so that it isn't tiny.
pub const phone_width = 720

const cropped_side = (stage_width - phone_width) / 2

// There the singer moves in with the right edge, but for a few units that keep it off the glass.
pub const phone_singer_shift = 6 - cropped_side

// The sky then starts just inside the left edge, and is squeezed until the song still starts at the
// singer's face.
pub const phone_sky_shift = cropped_side + 1

pub const phone_sky_percent = 100 * (song_start + phone_singer_shift - phone_sky_shift) / song_start
