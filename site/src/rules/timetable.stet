// Decides when the sound card plays each passage. The card has a clock of its own, which runs on
// when the page stalls, and stands still while the card is asleep. All times are in microseconds.
import ./voice { Passage }

// Frames come unevenly, so sound is scheduled this far ahead, and may drift between the other two.
const lead = 45_000
const least_lead = 5_000
const most_lead = 250_000

// A pause that's any shorter may be part of the rhythm.
const long_silence = 250_000

// A passage's times on the leg's clock, and what to add to them to get the card's.
pub data Booking { start: Int, end: Int, offset: Int }

pub fn Booking.starts_at(self) -> Int { @start + @offset }

fn Booking.ends_at(self) -> Int { @end + @offset }

// `now` is the time on the card's clock.
pub fn book(passage: Passage, previous: Booking?, now: Int) -> Booking {
  claim result.start == passage.start and result.end == passage.end

  // No passage is played in the past, or on top of the one before it.
  claim result.starts_at() > now
  claim if previous is some(last) and last.end <= passage.start {
    result.starts_at() >= last.ends_at()
  }

  // A pause of up to a quarter of a second is heard exactly, unless the page is too late for that.
  claim if previous is some(last) and passage.start - last.end <= 250_000 {
    due = last.ends_at() + passage.start - last.end
    result.starts_at() == due or due < now + 5_000
  }

  // The card is never kept silent for longer than that, so sound that has fallen behind catches up.
  claim result.starts_at() <= max(now, previous?.ends_at() else now) + 250_000

  Booking {
    start: passage.start,
    end: passage.end,
    offset: offset_for(passage.start, previous, now),
  }
}

// Keeping the last offset joins the passages without a seam, so it changes only when it has to.
fn offset_for(start: Int, previous: Booking?, now: Int) -> Int {
  afresh = now + lead - start
  last = previous else return afresh
  due = start + last.offset
  if due < now + least_lead { return afresh }
  if due <= now + most_lead { return last.offset }

  // The card is behind, and may still have much to play. It can gain only in a long silence.
  max(afresh, min(due, last.ends_at() + long_silence) - start)
}
