// The offset in milliseconds for a passage that starts then, when the card's clock says 10 seconds.
fn offset_at(milliseconds: Int, previous: Booking?) -> Int {
  start = milliseconds * 1000
  book(Passage { start, end: start + 17_000, clicks: [] }, previous, 10_000_000).offset / 1000
}

test "passages are joined unless they'd be late, or far too early" {
  last = Booking { start: 1_800_000, end: 1_817_000, offset: 8_000_000 }
  expect offset_at(2_000, none) == 8_045
  expect offset_at(2_020, last) == 8_000
  expect offset_at(1_900, last) == 8_145
  expect offset_at(3_000, last) == 7_067
  expect offset_at(3_000, Booking { ..last, offset: 7_900_000 }) == 7_045
}

test "a card that's two seconds behind keeps a short pause, and shortens a long one" {
  last = Booking { start: 3_983_000, end: 4_000_000, offset: 8_000_000 }
  expect offset_at(4_100, last) == 8_000
  expect offset_at(5_000, last) == 7_250
}
