// The tune that's being written, and what would come of cutting it.
import storage
import ../rules/cutter { Cut, cut }
import ../rules/pitch { Pitch, gap_for, spell, steady_rate }
import ../rules/songbook { Song }
import ../rules/tune { Mistake, Tune, parse, without_last_step }
import ../speaker { Speaker }
import ./player
import ./workshop

pub type Plan = blank | unreadable(Mistake) | ready(Tune, Cut)

live saved = storage.slot<Text>("fiddle-tune", Song.twinkle.notes)

pub live text = @saved.value
pub live plan = plan_for(@text)

fn plan_for(written: Str) -> Plan {
  parsed = parse(written) catch mistake { return :unreadable(mistake) }
  if parsed.notes.is_empty() { :blank } else { :ready(parsed, cut(parsed)) }
}

pub fn write(written: Str) { @saved.set(written) }

pub fn append(word: Str) { write("{@text.trim()} {word}".trim()) }

pub fn add_note(pitch: Pitch) {
  append(spell(pitch))
  player.wake()

  // The hum is an octave up, since a small speaker can't play a smooth tone as low as the pegs go.
  Speaker.hum(2.0 * steady_rate(gap_for(pitch)))
}

pub fn take_back() { write(without_last_step(@text)) }

pub fn cut_pegs() {
  :ready(_, made) = @plan else return
  workshop.replace_row(made.row)
  player.rewind()
}

pub fn choose(song: Song) {
  write(song.notes)
  cut_pegs()
}
