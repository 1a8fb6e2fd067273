// Each letter has its own color, in every octave and everywhere on the page.
import colors { Color }

// In degrees round the color wheel, for each semitone up from C.
const hues = [2, 16, 30, 42, 52, 105, 145, 178, 200, 222, 268, 312]

// These go behind the notes' names, so they're pale enough for dark letters.
const tints = hues.map(degrees => colors.parse("hsl({degrees} 90% 76%)") else panic("not a color"))

pub fn hue(semitones: Int) -> Int { hues[semitones.floor_mod(12)] }

pub fn tint(semitones: Int) -> Color { tints[semitones.floor_mod(12)] }
