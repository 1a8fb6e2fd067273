// The tune that's being written, and what would come of cutting it.
import ../rules/cutter { Cut, cut }
import ../rules/songbook { Song }
import ../rules/tune { Mistake, Tune, parse }
import ./player
import ./workshop

pub type Plan = blank | unreadable(Mistake) | ready(Tune, Cut)

pub var text: Text = Song.twinkle.notes

pub live plan = plan_for(@text)

fn plan_for(written: Str) -> Plan {
  parsed = parse(written) catch mistake { return :unreadable(mistake) }
  if parsed.notes.is_empty() { :blank } else { :ready(parsed, cut(parsed)) }
}

pub fn write(written: Str) { @text = written }

pub fn append(word: Str) { write("{@text.trim()} {word}".trim()) }

pub fn take_back() {
  (before, last_word) = @text.trim().cut_last(' ')
  write(if last_word is none { "" } else { before })
}

pub fn cut_pegs() {
  :ready(_, made) = @plan else return
  workshop.replace_row(made.row)
  player.rewind()
}

pub fn choose(song: Song) {
  write(song.notes)
  cut_pegs()
}
