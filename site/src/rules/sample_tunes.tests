// Tunes to generate, with a plain model of what each means. It's written from README.md.

pub table Letter | semitones: Int {
  c              | 0
  d              | 2
  e              | 4
  f              | 5
  g              | 7
  a              | 9
  b              | 11
}

pub table Accidental | typed: Str | shown: Str | semitones: Int {
  natural            | ""         | ""         | 0
  sharp              | "#"        | "♯"        | 1
  flat               | "b"        | "♭"        | -1
}

pub type Beats = Int where 0 <= it <= 3

// One note, and the rests that come before it.
pub data Entry { rests: Beats, letter: Letter, accidental: Accidental, is_high: Bool, holds: Beats }

pub data Meant { name: Text, pitch: Int, start: Int, end: Int }

// Gives the text to type and the notes that it means, leaving out any that's below C or above B'.
pub fn write_tune(entries: [Entry], between: Str = " ") -> (Text, List<Meant>) {
  var beats = List<Text>(), notes = List<Meant>()
  for entry in entries {
    (tick, octave) = if entry.is_high { ("'", 12) } else { ("", 0) }
    pitch = entry.letter.semitones + entry.accidental.semitones + octave
    if pitch is not 0..=23 { continue }
    letter = entry.letter.name.upper_ascii()
    beats.grow_by(entry.rests, ".")
    start = beats.size
    beats.push("{letter}{entry.accidental.typed}{tick}")
    beats.grow_by(entry.holds, "-")
    notes.push(Meant {
      name: "{letter}{entry.accidental.shown}{tick}",
      pitch,
      start,
      end: beats.size,
    })
  }

  (beats.join(between), notes)
}
