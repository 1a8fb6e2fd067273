// The ways to write a tune, and to cut it.
import ../rules/pitch { Pitch, gap_for, spell, steady_rate }
import ../rules/songbook { Song }
import ../rules/tune { without_last_step }
import ../speaker { Speaker }
import ./player
import ./workshop { Work }
import ./written_tune { plan_for }

// This is in characters. An older version of the page may have saved a longer tune.
pub const longest_tune = 300

// The tune that had no room for a press. It's forgotten once the tune changes, so that Undo can't
// bring the message back.
var full_tune: Text? = none
pub live is_full = @full_tune == workshop.tune

task forget_full_tune {
  run while not @is_full

  @full_tune = none
}

pub fn append(word: Str) {
  longer = "{workshop.tune.trim()} {word}".trim()
  if longer.char_count() > longest_tune {
    @full_tune = workshop.tune
  } else {
    workshop.write(longer)
  }
}

pub fn add_note(pitch: Pitch) {
  append(spell(pitch))
  player.wake()

  // The hum is an octave up, since a small speaker can't play a smooth tone as low as the pegs go.
  Speaker.hum(2.0 * steady_rate(gap_for(pitch)))
}

pub fn take_back() { workshop.write(without_last_step(workshop.tune)) }

pub fn cut_pegs() {
  :ready(_, made) = written_tune.plan else return
  workshop.replace_row(made.row)
  player.rewind()
}

pub fn choose(song: Song) {
  :ready(_, made) = plan_for(song.notes) else panic("every song in the book can be read")
  workshop.change_to(Work { row: made.row, tune: song.notes })
  player.rewind()
}
