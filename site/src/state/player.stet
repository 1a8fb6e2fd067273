// The leg's motion. The picture, the count and the sound all come from the same list of clicks.
import ../rules/bow { Bow }
import ../rules/ear { Ear }
import ../rules/row { Place, Row }
import ../rules/voice { Passage }
import ../speaker { Speaker }
import ./workshop

pub type Audio = asleep | awake | missing

var bow = Bow(start_of(workshop.row))
pub var ear = Ear()
pub var audio = Audio.asleep

pub live position = @bow.route.position
pub live hand = @bow.route.end()
pub live now = @bow.time
pub live sound = @ear.sound(@now)

// The leg waits just short of its first peg, where that shows in the magnifying glass.
fn start_of(row: Row) -> Place { max(0, (row.pegs.first() else 0) - 15_000) }

pub fn wake() {
  @audio = if Speaker.wake() { :awake } else { :missing }
}

pub fn pull(to: Place) { @bow.pull(to) }

task keep_time {
  run while not @bow.route.is_done() or not @ear.recent.is_empty()

  var last_frame = (await Window.next_frame()).floor()
  loop {
    frame = (await Window.next_frame()).floor()

    // After a stall, the leg carries on from where it was.
    advance((frame - last_frame).to_int_clamped(0, 100))
    last_frame = frame
  }
}

fn advance(milliseconds: Size) {
  start = @bow.time
  clicks = @ear.hear(@bow.follow(workshop.row, milliseconds))
  if not clicks.is_empty() { Speaker.play(Passage { start, end: @bow.time, clicks }) }
  @ear.forget(@bow.time)
}
