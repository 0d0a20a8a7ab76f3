fn after(chips: [Chips; seats], actions: [Action]) -> Betting {
  var betting = Betting(chips, ante: 2, opener: 0)
  for action in actions { betting.act(action) }
  betting
}

fn Betting.stakes(self) -> List<Chips> { @players.map(player => player.stake) }

test "a short lookout antes what they have, and a broke one sits out" {
  betting = Betting([100, 1, 0, 100, 100], ante: 2, opener: 1)
  expect betting.stakes() == [2, 1, 0, 2, 2]
  expect betting.still_in() == [0, 1, 3, 4]
  expect betting.turn() == 3
}

test "three rounds of checks end the betting" {
  var betting = Betting([100; seats], ante: 2, opener: 3)
  for round in 0..3 {
    if round > 0 { betting.next_round() }
    for seat in [3, 4, 0, 1, 2] {
      expect betting.turn() == seat
      betting.act(:call)
    }

    expect betting.turn() is none
    expect betting.is_over() == (round == 2)
  }

  expect betting.pot() == 10
}

test "a raise goes round again to those who checked" {
  var betting = after([100; seats], [:call, :raise(10), :drop, :raise(15), :call])
  expect betting.turn() == 0 and betting.owed(0) == 25
  betting.act(:drop)
  betting.act(:call)
  expect betting.turn() is none
  expect betting.stakes() == [2, 27, 2, 27, 27]
}

test "a raise is at least the last one, unless it's all in" {
  var betting = after([100, 100, 15, 12, 100], [:raise(10)])
  expect betting.act(:raise(each(Int.min_value(), 0, 9))) fails :too_small(10)
  expect betting.act(:raise(each(89, Int.max_value()))) fails :too_large(88)
  betting.act(:call)
  betting.act(:raise(3))
  expect betting.act(:raise(1)) fails :cannot_raise
  betting.act(:call)
  expect betting.stakes() == [12, 12, 15, 12, 2]
  expect betting.raise_limits(4) == (10, 85)
}

test "the last lookout left has nothing to decide" {
  betting = after([100; seats], [:drop, :drop, :drop, :drop])
  expect betting.is_over() and betting.still_in() == [4]
}

test "nobody bets against rivals who are all in" {
  var betting = after([30, 470, 0, 0, 0], [:raise(28)])
  expect betting.act(:raise(28)) fails :cannot_raise
  betting.act(:call)
  betting.next_round()
  expect betting.turn() is none
}
