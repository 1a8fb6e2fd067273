// The row that's on the leg. It's kept in the browser, and each change to it can be undone.
import storage
import extra/undo
import ../rules/cutter { cut }
import ../rules/row { Row }
import ../rules/songbook { Song }
import ../rules/tune { parse }

const first_row = cut(parse(Song.twinkle.notes)).row

var history = undo.History<Row>.new(max_steps: 200)

live saved = storage.slot("fiddle-row", first_row, on.outside_change: @history.clear())

// The row as a gesture has left it so far. The whole gesture is saved as one step when it ends.
var draft: Row? = none

pub live row: Row = @draft else @saved.value
pub live can_undo = @draft is none and @history.can_undo()
pub live can_redo = @draft is none and @history.can_redo()

pub fn sketch(new_row: Row) { @draft = new_row }

// Returns false if that changed nothing.
pub fn replace_row(take new_row: Row) -> ignorable Bool {
  @draft = none
  if new_row == @saved.value { return false }
  @history.record(@saved.value)
  @saved.set(new_row)
  true
}

pub type Step = undo | redo

pub fn take_step(step: Step) {
  if @draft is not none { return }
  var restored = copy @saved.value
  has_moved = match step {
    :undo => @history.undo(edit restored)
    :redo => @history.redo(edit restored)
  }

  if has_moved { @saved.set(restored) }
}
