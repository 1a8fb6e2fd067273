import ./helpers { comb, row_of }

type Tenth = Int where 0 <= it <= 10

fn pauses(clicks: [Click]) -> List<Int> {
  List.filled_by(clicks.size - 1, i => clicks[i + 1].time - clicks[i].time)
}

test "the clicks are the pegs that the hand crossed, in order" (
  tenths: List<Tenth>,
  moves: List<(Tenth, u8)>,
) {
  tenth = leg_length / 10
  row = row_of(tenths.map(n => n * tenth))
  var bow = Bow(), heard = List<Click>(), expected = List<Int>(), hand = 0
  for (to, pause) in moves {
    bow.pull(to * tenth)
    heard.append(bow.follow(row, pause))
    for n in hand + 1..=to { expected.push(n * tenth) }
    for n in reverse to + 1..=hand { expected.push(n * tenth) }
    hand = to
  }

  heard.append(bow.follow(row, 700 + 110 * moves.size))
  expect bow.route.is_done()
  expect heard.map(click => Int(click.peg)) == expected.filter(place => row.pegs.has(place))
  expect heard.is_empty() or pauses(heard).all(pause => pause >= 0)
}

test "a jump along the fullest row still gives each peg a moment of its own" {
  var bow = Bow()
  bow.pull(leg_length)
  clicks = bow.follow(comb(5_000), 700)
  expect clicks.size == 2000
  expect pauses(clicks).all(pause => pause >= 49)
}

test "a steady hand gives a steady pitch, though it's reported in whole pixels" {
  row = comb(20_000)
  var bow = Bow(), clicks = List<Click>()
  for frame in 1..=200 {
    // This is 250 pixels a second, so the pegs should be 8 ms apart.
    bow.pull(frame * 17 / 4 * 10_000)
    clicks.append(bow.follow(row, 17))
  }

  expect pauses(clicks[50..]).all(pause => 7_920 <= pause <= 8_080)
}

test "a glide keeps exact time from one frame to the next, and stops at the end" {
  row = comb(20_000)
  var bow = Bow(), clicks = List<Click>()
  for _ in 0..300 { clicks.append(bow.glide(row, leg_length, 2_500, 17)) }
  expect pauses(clicks) == List.filled(499, 8_000)
  expect bow.route.position == leg_length
}
