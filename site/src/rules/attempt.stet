// One try at a lesson, from when the leg has been lifted to its start. It only watches the stroke.
import ./bow { Click }
import ./lesson { Lesson, MarkedNote }
import ./row { Place }

// `hand` is where she has pulled the leg to, which is ahead of the clicks.
pub type Happening =
  | took_hold(pointer: Int)
  | pulled(hand: Place)
  | let_go(hand: Place)
  | began_gliding
  | pressed_note(hand: Place)
  | lifted

// Why a try got no marks.
pub type Reason =
  | let_go_early
  | went_backward
  | played_for_her
  | other_pointer
  | too_soon
  | started_over
  | work_changed
  | too_quick

pub type Ending = marked(List<MarkedNote>) | unmarked(Reason)

pub type Attempt {
  pub readonly lesson: Lesson,
  pub readonly has_moved: Bool,
  pointer: Int?,
  clicks: List<Click>,
}
  // The pegs have clicked once each, and in order, as far as she has got.
  claim @clicks.size <= @lesson.row.pegs.size
  claim every i, click in @clicks { click.peg == @lesson.row.pegs[i] }

pub fn Attempt.new(take lesson: Lesson) -> Attempt {
  Attempt { lesson, has_moved: false, pointer: none, clicks: [] }
}

// Returns a reason if that ends the try.
pub fn Attempt.notice(edit self, happening: Happening) -> Reason? {
  // A pressed note can't play a peg for her, or move the leg and leave her to finish.
  claim if happening is :pressed_note(hand) {
    (result is none) == every peg in old @lesson.row.pegs { peg <= hand }
  }

  match happening {
    :took_hold(pointer) => {
      if @pointer is some(own) and own != pointer { return :other_pointer }
      @pointer = pointer
    }
    :pulled(hand) => if hand > 0 { @has_moved = true }
    // Each touch is a new pointer, so a tap mustn't keep the try for itself.
    :let_go(_) if not @has_moved => @pointer = none
    :let_go(hand) => if @lesson.row.pegs.any(peg => hand < peg) { return :let_go_early }
    :began_gliding => return :played_for_her
    // A note waits for the clicks that her hand is owed, and those may finish the try.
    :pressed_note(hand) => if @lesson.row.pegs.any(peg => hand < peg) { return :played_for_her }
    :lifted => return :started_over
  }

  none
}

// Returns an ending if one of these clicks ends the try. Any that come after it don't count.
pub fn Attempt.hear(edit self, fresh: [Click]) -> Ending? {
  spec pegs = old @lesson.row.pegs
  spec done = old @clicks.size
  spec is_in_order = every i, click in fresh {
    done + i >= pegs.size or click.peg == pegs[done + i]
  }

  claim (result is some(:unmarked(:went_backward))) == not is_in_order
  claim (result is some(:marked(_) | :unmarked(:too_quick)))
    == (is_in_order and done + fresh.size >= pegs.size)

  for click in fresh {
    next = @lesson.row.pegs.get(@clicks.size) else break

    // The leg skips no peg, so any other is one that it has already passed.
    if click.peg != next { return :unmarked(:went_backward) }
    @clicks.push(click)
  }

  if @clicks.size < @lesson.row.pegs.size { return none }
  notes = @lesson.mark(@clicks) else return :unmarked(:too_quick)
  :marked(notes)
}
