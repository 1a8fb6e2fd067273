// The stars and marks that a try earned.
import icons { Icon }
import ../rules/lesson { MarkedNote }
import ../rules/marks { Mark, Score }
import ./note_button { NoteButton }

pub view Stars(score: Score) {
  <span class="stars" role="img" aria-label={score.stars().with_noun("star", "stars")}>
    for star in 1..=3 {
      <Icon name={icons.star} class.earned={star <= score.stars()}/>
    }
  </span>
}

table words_for(mark: Mark) -> Str {
  :steady   => "steady"
  :too_slow => "too slow"
  :too_fast => "too fast"
}

// The snail and the rabbit are the ones at the ends of the slider.
view MarkIcon(mark: Mark) {
  match mark {
    :steady => <Icon name={icons.check}/>
    :too_slow => <Icon name={icons.snail}/>
    :too_fast => <Icon name={icons.rabbit}/>
  }
}

pub view Marks(notes: [MarkedNote]) {
  <div class="result">
    <ol class="marked" role="list" aria-label="How each note went">
      for i, note in notes key i {
        <li class="mark-{note.mark.name}">
          <NoteButton index={i} label="{note.name}, {words_for(note.mark)}">
            <span class="face">
              <b>{note.name}</b>
              <MarkIcon mark={note.mark}/>
              <span class="sr-only">" {words_for(note.mark)}"</span>
            </span>
          </NoteButton>
        </li>
      }
    </ol>
    <p class="legend">
      for mark in Mark.all {
        <span aria-hidden="true"><MarkIcon mark={mark}/>{words_for(mark)}</span>
      }
      <span class="help">"Press a note to hear it."</span>
    </p>
  </div>
}
