// One note of the written tune. While it's on the leg it's a button, which plays it.
import icons { Icon }
import ../state/player
import ../state/written_tune

// `label` is its name for a screen reader. Its color is the `--tint` of the element around it.
pub view NoteButton(index: Size, label: Str, children: view()) {
  if written_tune.solo_of(index) is some(solo) {
    is_lit = player.solo == solo
    <button
      class="plain note"
      aria-label="Play note {index + 1}, {label}"
      aria-current={if is_lit { "true" } else { "false" }}
      on.click={player.play_solo(solo)}
    >
      children()
      if is_lit {
        <span class="sounding"><Icon name={icons.volume_2}/></span>
      }
    </button>
  } else {
    <span class="note">children()</span>
  }
}
