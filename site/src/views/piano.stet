// Keys for writing a tune by ear, without typing.
import icons { Icon }
import ../rules/pitch { Pitch, is_sharp, spell }
import ../state/composer
import ../state/workshop
import ./note_colors { hue }

pub view Piano() {
  <div class="piano" role="group" aria-label="Add to your tune">
    for octave in 0..2 {
      <div class="octave">
        for step in 0..12 { <PianoKey pitch={octave * 12 + step}/> }
      </div>
    }
    <div class="tune-buttons">
      <button on.click={composer.append("-")}>"Hold"</button>
      <button on.click={composer.append(".")}>"Rest"</button>
      <button on.click={composer.take_back()}><Icon name={icons.delete}/>"Take back"</button>
      <button on.click={workshop.write("")}>"New tune"</button>
    </div>
  </div>
}

view PianoKey(pitch: Pitch) {
  <button
    class="plain key"
    class.sharp={is_sharp(pitch)}
    style.border-bottom-color="hsl({hue(pitch)} 85% 68%)"
    on.click={composer.add_note(pitch)}
  >
    {spell(pitch)}
  </button>
}
