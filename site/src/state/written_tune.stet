// What would come of cutting the tune that she has written, and whether that's what the leg has.
import ../rules/cutter { Cut, cut, fits }
import ../rules/solo { Solo, solo_for }
import ../rules/tune { Mistake, Tune, parse }
import ./workshop

pub type Plan = blank | unreadable(Mistake) | ready(Tune, Cut)

pub live plan = plan_for(workshop.tune)

pub fn plan_for(written: Str) -> Plan {
  parsed = parse(written) catch mistake { return :unreadable(mistake) }
  if parsed.notes.is_empty() { :blank } else { :ready(parsed, cut(parsed)) }
}

// Whether the row is just what the tune cuts, however it came to be. The verdict, the notes that
// can be pressed and Practice have to agree on that, so they all ask here.
pub live is_cut = @plan is :ready(_, made) and made.row == workshop.row

live on_leg: Tune? = if @is_cut and @plan is :ready(tune, _) { tune } else { none }

pub live has_notes_to_press = @on_leg is some(tune) and tune.notes.any(fits)

// The stroke that plays a note of the tune, or none if that note can't be pressed.
pub fn solo_of(index: Size) -> Solo? { solo_for(try @on_leg, index) }
