// The tune that's being written, and what would come of cutting it.
import ../rules/cutter { Cut, cut }
import ../rules/pitch { Pitch, gap_for, spell, steady_rate }
import ../rules/solo { Solo, solo_for }
import ../rules/songbook { Song }
import ../rules/tune { Mistake, Tune, parse, without_last_step }
import ../speaker { Speaker }
import ./player
import ./workshop { Work }

pub type Plan = blank | unreadable(Mistake) | ready(Tune, Cut)

pub live plan = plan_for(workshop.tune)

fn plan_for(written: Str) -> Plan {
  parsed = parse(written) catch mistake { return :unreadable(mistake) }
  if parsed.notes.is_empty() { :blank } else { :ready(parsed, cut(parsed)) }
}

live tune_on_leg: Tune? = if @plan is :ready(tune, made) and made.row == workshop.row {
  tune
} else {
  none
}

// The stroke that plays a note of the written tune, or none if that note can't be pressed.
pub fn solo_of(index: Size) -> Solo? { solo_for(try @tune_on_leg, index) }

// This is in characters. An older version of the page may have saved a longer tune.
pub const longest_tune = 300

// The tune that had no room for a press. It's forgotten once the tune changes, so that Undo can't
// bring the message back.
var full_tune: Text? = none
pub live is_full = @full_tune == workshop.tune

task forget_full_tune {
  run while not @is_full

  @full_tune = none
}

pub fn append(word: Str) {
  longer = "{workshop.tune.trim()} {word}".trim()
  if longer.char_count() > longest_tune {
    @full_tune = workshop.tune
  } else {
    workshop.write(longer)
  }
}

pub fn add_note(pitch: Pitch) {
  append(spell(pitch))
  player.wake()

  // The hum is an octave up, since a small speaker can't play a smooth tone as low as the pegs go.
  Speaker.hum(2.0 * steady_rate(gap_for(pitch)))
}

pub fn take_back() { workshop.write(without_last_step(workshop.tune)) }

pub fn cut_pegs() {
  :ready(_, made) = @plan else return
  workshop.replace_row(made.row)
  player.rewind()
}

pub fn choose(song: Song) {
  :ready(_, made) = plan_for(song.notes) else panic("every song in the book can be read")
  workshop.change_to(Work { row: made.row, tune: song.notes })
  player.rewind()
}
