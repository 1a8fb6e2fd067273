// All that a child makes: the row that's on the leg, and the tune that she has written. Both are
// kept in the browser, and each change to either can be undone.
import storage
import extra/undo
import ../rules/cutter { cut }
import ../rules/row { Row }
import ../rules/songbook { Song }
import ../rules/tune { parse }

pub data Work { row: Row, tune: Text }

const first_tune = Song.twinkle.notes
const first_row = cut(parse(first_tune)).row

var history = undo.History<Work>.new(max_steps: 1000)

// Older versions of the page saved here. Their work stands in until it's changed.
live older_row = storage.slot("fiddle-row", first_row, on.outside_change: forget_steps())
live older_tune = storage.slot<Text>("fiddle-tune", first_tune, on.outside_change: forget_steps())

// Only this area outlasts a browser that's killed.
live saved_row =
  storage.slot("fiddle-row", @older_row.value, area: :unsent, on.outside_change: forget_steps())

live saved_tune =
  storage.slot("fiddle-tune", @older_tune.value, area: :unsent, on.outside_change: forget_steps())

live saved = Work { row: @saved_row.value, tune: @saved_tune.value }

// The row as a gesture has left it so far. The whole gesture is saved as one step when it ends.
var draft: Row? = none

// Whether the last change was typed.
var is_typing = false

pub live row: Row = @draft else @saved_row.value
pub live tune = @saved_tune.value
pub live can_undo = @draft is none and @history.can_undo()
pub live can_redo = @draft is none and @history.can_redo()

// Undo mustn't erase another tab's change, so more typing has no step left to join.
fn forget_steps() {
  @history.clear()
  @is_typing = false
}

pub fn sketch(new_row: Row) { @draft = new_row }

// Makes one step to undo, or returns false if that would change nothing.
pub fn change_to(work: Work) -> ignorable Bool {
  @draft = none
  if work == @saved { return false }
  @history.record(@saved)
  save(work)
  true
}

pub fn replace_row(take new_row: Row) -> ignorable Bool {
  change_to(Work { row: new_row, tune: @tune })
}

pub fn write(written: Str) { change_to(Work { row: @row, tune: written }) }

// Letters that are typed on the end of one another make one step.
pub fn type_in(written: Str) {
  if @is_typing and written.starts_with(@tune) {
    @saved_tune.set(written)
  } else {
    @is_typing = change_to(Work { row: @row, tune: written })
  }
}

pub type Step = undo | redo

pub fn take_step(step: Step) {
  if @draft is not none { return }
  var restored = copy @saved
  has_moved = match step {
    :undo => @history.undo(edit restored)
    :redo => @history.redo(edit restored)
  }

  if has_moved { save(restored) }
}

fn save(work: Work) {
  @is_typing = false
  if work.row != @saved_row.value { @saved_row.set(work.row) }
  if work.tune != @saved_tune.value { @saved_tune.set(work.tune) }
}
