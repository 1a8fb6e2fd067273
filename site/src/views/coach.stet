// Says how to practice, and how the try went.
import ../rules/attempt { Reason }
import ../rules/lesson { fewest_notes, score_of }
import ../state/practice
import ./result { Marks, Stars }

pub view Coach() {
  <div class="coach dark">
    <div id="outcome" role="status">
      match practice.phase {
        :idle => <p class="aside">"Press Practice for help with keeping a tune steady."</p>
        :refused if practice.has_enough_notes => <p>
          "To practice, you need just your tune’s pegs. Go to Cut a tune, and press Cut the pegs."
        </p>
        :refused => <p>
          "To practice, you need a tune with at least {fewest_notes} notes on the leg. Pick or write one in Cut a tune."
        </p>
        :lifting => <p>"Get ready…"</p>
        :trying(_) => <p>
          "Follow the firefly! Drag the leg to the left, and don’t let go until the tune is over."
        </p>
        :over(:unmarked(reason)) => <p>"{explain(reason)} Press Practice to try again."</p>
        :over(:marked(notes)) => {
          score = score_of(notes)
          <Stars score={score}/>
          <p id="tally">"{score.steady} of {score.notes} notes were steady"</p>
        }
      }
    </div>
    if practice.phase is :over(:marked(notes)) { <Marks notes={notes}/> }
    if practice.best is some(best) {
      <p id="best" class="aside">
        "Your best " <Stars score={best}/> " {best.steady} of {best.notes}"
      </p>
    }
  </div>
}

table explain(reason: Reason) -> Str {
  :let_go_early   => "You let go before the last peg."
  :went_backward  => "You went backward over a peg."
  :played_for_her => "The grasshopper took over the leg, and only your own hand earns stars."
  :other_pointer  => "Another finger or pointer took the leg."
  :too_soon       => "Something took the leg before it was back at the start."
  :started_over   => "A fresh row of pegs was put on the leg."
  :work_changed   => "The pegs or the tune changed."
  :too_quick      => "That was too quick to judge."
}
