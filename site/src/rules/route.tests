import ./helpers { row_of }

test "the leg goes all the way to where the hand turned around" {
  row = row_of([10_000, 20_000, 30_000])
  var route = Route(0)
  route.extend(25_000)
  route.extend(0)
  expect route.length() == 50_000
  expect route.advance(row, 15_000) == [10_000]
  expect route.advance(row, 99_000) == [20_000]
  expect route.advance(row, 99_000) == [20_000, 10_000]
  expect route.is_done()
}

test "the leg doesn't pause where the hand only passed through" {
  var route = Route(0)
  for place in [10, 20, 20, 30] { route.extend(place) }
  _ = route.advance(Row(), 25)
  expect route.position == 25
}
