// Where a tune is written and cut.
import browser
import icons { Icon }
import ../rules/cutter { Cut, beats_on_leg, fits }
import ../rules/songbook { Song }
import ../rules/tune { Mistake, Tune }
import ../state/composer
import ../state/workshop
import ../state/written_tune
import ./note_button { NoteButton }
import ./note_colors { tint }
import ./piano { Piano }

// A browser's own undo or redo, as from its menu, replays old typing over a tune that has changed
// since. It's ignored, and so the field goes back to the tune.
fn is_browsers_undo(handle: EventHandle) -> Bool {
  input = browser.event_of(handle)?.as<browser.InputEvent>() else return false
  input.input_type.starts_with("history")
}

pub view TunePanel() {
  <div class="stack">
    <div class="row">
      <span class="muted">"Pick a song, or write your own:"</span>
      for song in Song.all {
        <button class="small" on.click={composer.choose(song)}>{song.title}</button>
      }
    </div>
    <Piano/>
    <form class="writing" on.submit={composer.cut_pegs()}>
      // A browser won't submit a field that's over its limit, so the limit makes room for the tune.
      <input
        aria-label="Your tune"
        aria-describedby="verdict notation"
        placeholder="E D C - E D C -"
        maxlength={max(composer.longest_tune, workshop.tune.char_count())}
        autocomplete="off"
        autocapitalize="none"
        autocorrect="off"
        spellcheck="false"
        value={workshop.tune}
        on.input={if not is_browsers_undo(event.handle) { workshop.type_in(value) }}
      />
      <button class="primary" disabled={written_tune.plan is not :ready(_, _)}>
        <Icon name={icons.scissors}/>
        "Cut the pegs"
      </button>
    </form>
    <div class="preview">
      if written_tune.plan is :ready(tune, _) { <Notes tune={tune}/> }
      <p id="verdict" class.full={composer.is_full} role="status"><Verdict/></p>
    </div>
    <small id="note-help" class.unseen={not written_tune.has_notes_to_press}>
      "Press a note to hear it."
    </small>
    <small id="notation" class="muted">
      "Notes are A to G. F# is sharp, Bb is flat and C' is high. A dash holds a note, and a dot is a rest."
    </small>
  </div>
}

view Notes(tune: Tune) {
  <ol class="notes" aria-label="The notes of your tune">
    for i, note in tune.notes key i {
      if fits(note) {
        <li style.--tint="{tint(note.pitch)}">
          <NoteButton index={i} label={note.name}><span class="face">{note.name}</span></NoteButton>
        </li>
      } else {
        <li class="face ran-off">{note.name}</li>
      }
    }
  </ol>
}

view Verdict() {
  if composer.is_full { <strong class="danger">"The tune is full. "</strong> }
  match written_tune.plan {
    :blank => "Write a few notes. The leg has room for {beats_on_leg} beats."
    :unreadable(mistake) => <strong class="danger">{explain(mistake)}</strong>
    :ready(tune, made) => <Fit tune={tune} made={made}/>
  }
}

view Fit(tune: Tune, made: Cut) {
  is_cut = written_tune.is_cut
  pegs = made.row.pegs.size.with_noun("peg", "pegs")

  if made.ran_off is some(index) {
    note = tune.notes[index]
    <strong class="danger">
      "Note {index + 1}, {note.name}, {if is_cut { "ran" } else { "will run" }} off the leg."
    </strong>
    " It ends on beat {note.end}, and there’s room for {beats_on_leg}."
  } else if is_cut {
    "It’s on the leg, in {pegs}. Now scrape it!"
  } else {
    "It fits, and will take {pegs}."
  }
}

fn explain(mistake: Mistake) -> Text {
  match mistake {
    :not_a_note(text) => "“{text}” isn’t a note. Try a letter from A to G."
    :out_of_range(name) => "{name} is out of reach. The notes go from C up to B'."
    :nothing_to_hold => "A dash holds the note before it, so start with a note."
  }
}
