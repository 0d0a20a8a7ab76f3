import ./chart
import ./fixtures { bet_to_the_end }

fn flash_at(strike: Point, chips: [Chips; seats]) -> Flash {
  var weather = random.new(1)
  Flash { strike, hints: hints.draw(strike, edit weather), betting: Betting(chips, 2, opener: 0) }
}

test "a short stack that was nearest wins the main pot, and the next nearest wins the rest" {
  var flash = flash_at(Point { x: 22, y: 27 }, [10, 100, 100, 100, 190])
  expect valley.everyone.map(seat => flash.view(seat).count) == [1, 5, 12, 10, 6]

  for action in [Action.raise(8), :raise(20), :call, :drop, :call] { flash.act(action) }
  for shown in 0..2 {
    expect flash.view(0).hints.size == shown
    hint = flash.next_round()
    expect flash.view(0).hints.last() == hint
    for _ in 0..3 { flash.act(:call) }
  }

  expect flash.showdown().chips == [42, 130, 70, 98, 160]
}

test "a bluff wins if the nearest lookout drops out" {
  var flash = flash_at(valley.hills[2], [100; seats])
  for action in [Action.raise(10), :drop, :drop, :drop, :drop] { flash.act(action) }
  expect flash.showdown().chips == [108, 98, 98, 98, 98]
}

test "the showdown's map has its star on the strike, even on a hill" {
  for strike in valley.points {
    var flash = flash_at(strike, [100; seats])
    for _ in 0..4 { flash.act(:drop) }
    expect chart.strike(flash.showdown()).lines()[1 + strike.y / 2][1 + strike.x] == '*'
  }
}

test "the valley's points are all the places where lightning can strike" {
  expect valley.points.size == valley.width * valley.height
  expect Set.of(valley.points).size == valley.points.size
}

// Every percentage on the map, and every rival's odds, take this for granted.
test "lightning is equally likely at each point of the valley" {
  var weather = random.new(1), hits = Map<Point, Int>()
  for _ in 0..200 * valley.points.size { hits.increment(draw_strike(edit weather)) }
  expect hits.size == valley.points.size

  // For an even spread, chi-squared is 1,727 give or take 59, and each point's hits 200 give or
  // take 14. These bounds allow five times that.
  chi_squared = hits.values().sum(times => (times - 200) * (times - 200)) / 200
  expect 1432 < chi_squared < 2022
  expect hits.all((_, times) => 130 < times < 270)
}

test "each turn has the view from just before its move, and a refused move has none" {
  var flash = flash_at(Point { x: 22, y: 27 }, [100, 100, 0, 0, 100]), views = List<View>()
  for action in [Action.raise(8), :drop, :call, :call, :raise(20), :call, :raise(5), :drop] {
    if flash.betting.turn() is none { _ = flash.next_round() }
    views.push(flash.view(flash.betting.turn() else panic("it's nobody's turn")))
    expect flash.act(:raise(999)) fails
    flash.act(action)
  }

  expect views.map(view => view.hints.size) == [0, 0, 0, 1, 1, 1, 2, 2]
  expect flash.turns().map(turn => turn.move) == flash.betting.moves
  expect flash.turns().map(turn => turn.view) == views
}

test "any betting comes to an end, with the strike still on every ring" (
  seed: u32,
  opener: Seat,
  sizes: [u8; seats],
  actions: List<Action>,
) {
  var chips: [Chips; seats] = [0; seats]
  for seat, size in sizes { chips[seat] = Int(size) % 101 }
  var weather = random.new(seed), played = 0
  var flash = Flash(Betting(chips, 2, opener), edit weather)

  // Once the actions run out, everyone calls. A raise that's refused leaves the turn as it was.
  while not flash.betting.is_over() {
    bet_to_the_end(edit flash, _ => {
      played += 1
      actions.get(played - 1) else Action.call
    }) catch _ {}
  }

  showdown = flash.showdown()
  expect showdown.chips.sum() == chips.sum()
  expect valley.everyone.all(seat => flash.view(seat).ring().has(showdown.strike))
}
