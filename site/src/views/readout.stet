// Says what's being heard, and how many clicks there have been.
import ../rules/ear { Sound }
import ../rules/pitch { letter, semitones_at }
import ../state/player
import ../state/workshop

fn describe(sound: Sound, is_bare: Bool) -> (Text, Text) {
  match sound {
    :silence if is_bare => ("No pegs, no song", "Draw some, or cut a tune")
    :silence => ("Quiet", "Creep for clicks, sweep for a song")
    :one_click => ("Click!", "That was one peg")
    :separate_clicks(rate) => ("Separate clicks", per_second(rate))
    :rattle(rate) => ("A rattle", per_second(rate))
    :note(rate) => ("The note {letter(semitones_at(rate))}", per_second(rate))
  }
}

fn per_second(rate: F64) -> Text {
  "{rate.round().to_int_clamped().with_noun("click", "clicks")} a second"
}

pub view Readout() {
  (name, detail) = describe(player.sound, workshop.row.pegs.is_empty())

  <p id="sound"><strong>{name}</strong> " " <small>{detail}</small></p>
  <p id="count">
    <strong>{player.ear.total.with_noun("click", "clicks")}</strong>
    " "
    <small>"One for each peg crossed"</small>
  </p>
}
