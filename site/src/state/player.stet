// The leg's motion. The picture, the count and the sound all come from the same list of clicks.
// Practice is told what happens to the leg, and never moves it.
import ../frames { on_each_frame }
import ../rules/bow { Bow, Click }
import ../rules/ear { Ear }
import ../rules/pitch { steady_speed }
import ../rules/row { Place, Row, leg_length }
import ../rules/smoothing { Report }
import ../rules/solo { Solo }
import ../rules/voice { Passage }
import ../speaker { Speaker }
import ./practice
import ./workshop

pub type Audio = asleep | awake | missing

pub table Direction | end: Place {
  forward           | leg_length
  backward          | 0
}

// Which pointer holds the leg, and where they both were when it took hold.
pub data Grip { pointer: Int, client_x: F64, place: Place }

// Only one thing moves the leg at a time. A grip that outlasted some other move would be out of
// date, and would drag the leg back over pegs that the hand never crossed.
type Stroke =
  | resting
  | by_hand(Grip)
  | by_key(Direction)
  | by_button(Direction)
  | before_solo(Solo)
  | by_solo(Solo)

var stroke = Stroke.resting
var bow = Bow(start_of(workshop.row))
pub var ear = Ear()
pub var audio = Audio.asleep

pub live grip: Grip? = if @stroke is :by_hand(held) { held } else { none }

// If the grasshopper is making a steady stroke by itself, this is where that will end.
live glide_end: Place? = match @stroke {
  :by_key(direction) | :by_button(direction) => direction.end
  :by_solo(pressed) => pressed.to
  :resting | :by_hand(_) | :before_solo(_) => none
}

// The pressed note's stroke, until it ends.
pub live solo: Solo? = if @stroke is :before_solo(pressed) | :by_solo(pressed) {
  pressed
} else {
  none
}

// The stroke that a button began, and so can stop.
pub live playing: Direction? = if @stroke is :by_button(direction) { direction } else { none }

// How many semitones faster than concert pitch that stroke is.
pub var pace = 0

pub live glide_speed =
  (F64(steady_speed) * (F64(@pace) / 12.0).exp2()).round().to_int_clamped(1, leg_length)

pub live position = @bow.route.position
pub live now = @bow.time

// Until this is true, the hand is owed clicks. A lift would drop them, so a steady stroke, a
// pressed note and Practice all wait for it.
live has_caught_up = @bow.route.is_done()

live is_keeping_time = @glide_end is not none or not @has_caught_up or not @ear.recent.is_empty()

pub live sound = @ear.sound(@now)

// The leg waits this far short of its first peg, where that shows in the magnifying glass.
const head_start = 15_000

fn start_of(row: Row) -> Place { max(0, (row.pegs.first() else 0) - head_start) }

fn end_of(row: Row) -> Place {
  min(leg_length, (row.pegs.last() else leg_length) + head_start)
}

pub fn wake() {
  @audio = if Speaker.wake() { :awake } else { :missing }
}

// The newest finger takes over, so a release that was never reported can't leave the leg stuck.
pub fn take_hold(pointer: Int, client_x: F64) {
  wake()
  @bow.take_hold()
  @stroke = :by_hand(Grip { pointer, client_x, place: @bow.route.end() })
  practice.notice(:took_hold(pointer))
}

pub fn pull(report: Report) {
  @bow.pull(report)
  practice.notice(:pulled(@bow.route.end()))
}

pub fn let_go(pointer: Int) {
  wake()
  if @grip?.pointer != pointer { return }
  @stroke = :resting
  practice.notice(:let_go(@bow.route.end()))
}

pub fn set_pace(semitones: Int) { @pace = semitones }

pub fn hold_key(direction: Direction) {
  wake()
  @stroke = :by_key(direction)
  practice.notice(:began_gliding)
}

pub fn release_key(direction: Direction) {
  if @stroke == :by_key(direction) { @stroke = :resting }
}

pub fn rewind() {
  @stroke = :resting
  @bow.lift(start_of(workshop.row))
  practice.notice(:lifted)
}

// Plays on from where the leg is, or from the other end if there's nothing left to play.
pub action play_or_stop(direction: Direction) {
  restart if running

  if @playing == direction {
    @stroke = :resting
    return
  }

  wake()
  @stroke = :by_button(direction)
  practice.notice(:began_gliding)

  await until @has_caught_up
  if @playing == direction and workshop.row.crossed(@position, direction.end).is_empty() {
    @bow.lift(if direction is :forward { start_of(workshop.row) } else { end_of(workshop.row) })
  }
}

pub action play_solo(pressed: Solo) {
  restart if running

  // A press is only for listening. These are all the ways to change the row or the tune.
  claim never uses workshop.sketch
  claim never uses workshop.change_to
  claim never uses workshop.type_in
  claim never uses workshop.take_step

  wake()
  @stroke = :before_solo(pressed)
  practice.notice(:pressed_note(@bow.route.end()))

  await until @has_caught_up
  if @stroke != :before_solo(pressed) { return }
  @bow.lift(pressed.from)
  @stroke = :by_solo(pressed)

  // A click is softer the sooner it follows another, and the first has to be as loud as within
  // Play.
  @ear.go_on_from(pressed.earlier_click_time(workshop.row, @glide_speed, @bow.time))
}

// Ends any stroke, and lifts the leg to its very start, which gives her a run-up.
pub action start_practice() {
  restart if running

  if not practice.get_ready() { return }
  wake()
  @stroke = :resting

  await until @has_caught_up
  lesson = practice.awaited_lesson else return
  if not @has_caught_up { panic("a lift would drop the clicks that are owed") }
  @bow.lift(0)
  practice.begin_try(lesson)
}

// The bow's clock stops in a long silence, but a pause within a note counts in full for its mark.
// This comes before `keep_time`, so that when both start together, the frame in which that stops
// isn't counted by both.
task time_silences {
  run while practice.is_under_way

  await on_each_frame(milliseconds => if not @is_keeping_time {
    practice.hear_silence(milliseconds)
  })
}

// In milliseconds. After a stall that's any longer, the leg carries on from where it was.
const longest_frame = 100

task keep_time {
  run while @is_keeping_time

  await on_each_frame(milliseconds => advance(min(milliseconds, longest_frame)))
}

fn advance(milliseconds: Size) {
  before = @bow.time
  made = move_leg(milliseconds)
  clicks = @ear.hear(made)
  if not clicks.is_empty() {
    Speaker.play(Passage { start: before, end: @bow.time, clicks })
    practice.hear(made)
  }

  @ear.forget(@bow.time)
}

fn move_leg(milliseconds: Size) -> List<Click> {
  if @glide_end is some(end) and @has_caught_up {
    clicks = @bow.glide(workshop.row, end, @glide_speed, milliseconds)
    if @bow.route.position == end { @stroke = :resting }
    return clicks
  }

  @bow.follow(workshop.row, milliseconds)
}
