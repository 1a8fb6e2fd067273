// The try that's under way, or how the last one ended. Once it has lifted the leg, it only watches.
import storage
import ../rules/attempt { Attempt, Ending, Happening }
import ../rules/bests { Best, Bests }
import ../rules/bow { Click }
import ../rules/lesson { Lesson, lesson_for, score_of }
import ../rules/marks { Score }
import ../rules/row { Place, leg_length }
import ./player
import ./workshop
import ./written_tune

pub type Phase = idle | refused | lifting | trying(Attempt) | over(Ending)

pub var phase = Phase.idle

live written: Lesson? = if written_tune.plan is :ready(tune, _) { lesson_for(tune) } else { none }
live on_leg: Lesson? = if written_tune.is_cut { @written } else { none }
pub live has_enough_notes = @written is not none

// These have a slot of their own, so that Undo can't reach them, and damage to them costs no work.
live bests = storage.slot("fiddle-bests", Bests(), area: :unsent)

pub live best: Score? = if @on_leg is some(lesson) {
  @bests.value.score_on(lesson.stretches())
} else {
  none
}

// How far the firefly has flown.
pub var flown: Place = 0

// The player's clock stops in a long silence. It has missed this many microseconds of the try.
var missed = 0

pub action begin() {
  restart if running

  if @on_leg is none {
    @phase = :refused
    return
  }

  player.end_stroke()
  @phase = :lifting
  await until player.has_caught_up
  if @phase is :lifting and @on_leg is some(lesson) {
    player.lift_for_run_up()
    @phase = :trying(Attempt(lesson))
    @flown = 0
    @missed = 0
  }
}

pub fn notice(happening: Happening) {
  if @phase is :lifting {
    @phase = :over(:unmarked(if happening is :lifted { :started_over } else { :too_soon }))
  } else if edit @phase is :trying(attempt) and attempt.notice(happening) is some(reason) {
    @phase = :over(:unmarked(reason))
  }
}

pub fn hear(clicks: [Click]) {
  timed = clicks.map(click => Click { ..click, time: click.time + @missed })
  if edit @phase is :trying(attempt) and attempt.hear(timed) is some(ending) {
    if ending is :marked(notes) {
      earned = Best { row: attempt.lesson.stretches(), steady: score_of(notes).steady }
      @bests.change(it => it.record(earned))
    }

    @phase = :over(ending)
  }
}

task notice_change {
  restart on workshop.row, workshop.tune

  match @phase {
    :lifting | :trying(_) => @phase = :over(:unmarked(:work_changed))
    // The change may be part of the cut or the gesture that ended the try, so the reason stays.
    :over(:unmarked(:started_over | :work_changed)) => {}
    :refused if @on_leg is none => {}
    else => @phase = :idle
  }
}

task fly {
  run while @phase is :trying(attempt) and attempt.has_moved

  var last_frame = (await Window.next_frame()).floor()
  loop {
    frame = (await Window.next_frame()).floor()
    milliseconds = (frame - last_frame).to_int_clamped(0, Size.largest())
    last_frame = frame
    @flown = min(leg_length, @flown + player.glide_speed * milliseconds)
    if not player.is_keeping_time { @missed += milliseconds * 1000 }
  }
}
