test "thunder takes about three seconds a kilometer" {
  expect count(0, hills[0]) == 0
  expect meters(0, Point { x: 27, y: 31 }) == 1000
  expect count(0, Point { x: 27, y: 31 }) == 3
  expect count(0, Point { x: 24, y: 2 }) == 15
}

test "every count is the sound's time of travel, to the nearest second" {
  seat = each(everyone)
  for strike in points {
    east = F64(strike.x - hills[seat].x) * 200.0
    south = F64(strike.y - hills[seat].y) * 200.0
    expect F64(count(seat, strike)) == ((east * east + south * south).sqrt() / 343.0).round()
  }
}

test "the meters that a showdown prints are enough to tell who was nearer" {
  a = each(everyone)
  b = each(everyone)
  for strike in points {
    expect nearest([a, b], strike).has(a) == (meters(a, strike) <= meters(b, strike))
  }
}

test "each hill is nearest to a fifth of the valley, within one part in a hundred" {
  seat = each(everyone)
  var share = 0.0
  for strike in points {
    // Lookouts who tie for a point share it, as they would the pot.
    winners = nearest(everyone, strike)
    if winners.has(seat) { share += 1.0 / F64(winners.size * points.size) }
  }

  expect 0.19 < share < 0.21
}

test "lookouts at the same distance tie" {
  expect nearest(everyone, Point { x: 26, y: 23 }) == [0, 4]
  expect nearest([1, 2], Point { x: 26, y: 23 }) == [1]
}
