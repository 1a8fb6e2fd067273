// Rows to start from that aren't tunes.
import ./row { Row }
import ./tools { draw }

pub table Pattern | label: Str {
  even            | "Even"
  slide           | "Slide"
  chirps          | "Chirps"
}

pub fn Pattern.row(self) -> Row {
  var made = Row()
  match self {
    :even => _ = draw(edit made, 500_000, 9_500_000, 90_000)
    :slide => {
      var place = 400_000
      while place < 9_600_000 {
        _ = made.add(place)
        place += 72_000 - place / 150
      }
    }
    // A wild grasshopper sings in short, dry bursts.
    :chirps => {
      for start in 400_000..9_600_000 by 470_000 {
        _ = draw(edit made, start, start + 210_000, 6_000)
      }
    }
  }

  made
}
