// The try that's under way, or how the last one ended. It only watches the leg, by what the
// player tells it.
import storage
import ../rules/attempt { Attempt, Ending, Happening }
import ../rules/bests { Best, Bests }
import ../rules/bow { Click }
import ../rules/lesson { Lesson, lesson_for, score_of }
import ../rules/marks { Score }
import ./workshop
import ./written_tune

pub type Phase = idle | refused | lifting | trying(Attempt) | over(Ending)

pub var phase = Phase.idle

live written: Lesson? = if written_tune.plan is :ready(tune, _) { lesson_for(tune) } else { none }
live on_leg: Lesson? = if written_tune.is_cut { @written } else { none }
pub live has_enough_notes = @written is not none

// These have a slot of their own, so that Undo can't reach them, and damage to them costs no work.
live bests = storage.slot("fiddle-bests", Bests(), area: :unsent)

pub live best: Score? = if @on_leg is some(lesson) {
  @bests.value.score_on(lesson.stretches())
} else {
  none
}

// The lesson to try once the leg is lifted, unless something has ended the try in the meantime.
pub live awaited_lesson: Lesson? = if @phase is :lifting { @on_leg } else { none }

// Whether her hand has set off on a try that hasn't ended.
pub live is_under_way = @phase is :trying(attempt) and attempt.has_moved

// How many microseconds of this try have passed while the clicks' clock was stopped.
var silence = 0

// Returns false, and has the page say why, if the row can't be practiced.
pub fn get_ready() -> Bool {
  @phase = if @on_leg is none { :refused } else { :lifting }
  @phase is :lifting
}

pub fn begin_try(take lesson: Lesson) {
  @phase = :trying(Attempt(lesson))
  @silence = 0
}

pub fn notice(happening: Happening) {
  if @phase is :lifting {
    @phase = :over(:unmarked(if happening is :lifted { :started_over } else { :too_soon }))
  } else if edit @phase is :trying(attempt) and attempt.notice(happening) is some(reason) {
    @phase = :over(:unmarked(reason))
  }
}

pub fn hear_silence(milliseconds: Size) { @silence += milliseconds * 1000 }

pub fn hear(clicks: [Click]) {
  timed = clicks.map(click => Click { ..click, time: click.time + @silence })
  if edit @phase is :trying(attempt) and attempt.hear(timed) is some(ending) {
    if ending is :marked(notes) {
      earned = Best { row: attempt.lesson.stretches(), steady: score_of(notes).steady }
      @bests.change(it => it.record(earned))
    }

    @phase = :over(ending)
  }
}

task notice_change {
  restart on workshop.row, workshop.tune

  match @phase {
    :lifting | :trying(_) => @phase = :over(:unmarked(:work_changed))
    // The change may be part of the cut or the gesture that ended the try, so the reason stays.
    :over(:unmarked(:started_over | :work_changed)) => {}
    :refused if @on_leg is none => {}
    else => @phase = :idle
  }
}
