// Tunes to start from.

pub table Song | title: Str          | notes: Str {
  twinkle      | "Twinkle, twinkle"  | "C C G G A A G - F F E E D D C -"
  lamb         | "Little lamb"       | "B A G A B B B - A A A - B D' D' -"
  jacques      | "Frère Jacques"     | "F G A F F G A F A Bb C' - A Bb C' -"
  joy          | "Ode to Joy"        | "E E F G G F E D C C D E E D D -"
  secret       | "A backward secret" | "B - - - A G D' B B - B B B - B B"
}
