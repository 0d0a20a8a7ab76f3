fn after(chips: [Chips; seats], actions: [Action]) -> Betting {
  var betting = Betting(chips, ante: 2, opener: 0)
  for action in actions { betting.act(action) }
  betting
}

fn Betting.stakes(self) -> List<Chips> { @players.map(player => player.stake) }

test "a short lookout antes what they have, and a broke one sits out" {
  betting = Betting([100, 1, 0, 100, 100], ante: 2, opener: 1)
  expect betting.stakes() == [2, 1, 0, 2, 2]
  expect betting.still_in() == [0, 1, 3, 4]
  expect betting.turn() == 3
}

test "three rounds of checks end the betting" {
  var betting = Betting([100; seats], ante: 2, opener: 3)
  for round in 0..3 {
    if round > 0 { betting.next_round() }
    for seat in [3, 4, 0, 1, 2] {
      expect betting.turn() == seat
      betting.act(:call)
    }

    expect betting.turn() is none
    expect betting.is_over() == (round == 2)
  }

  expect betting.pot() == 10
}

test "a raise goes round again to those who checked" {
  var betting = after([100; seats], [:call, :raise(10), :drop, :raise(15), :call])
  expect betting.turn() == 0 and betting.owed(0) == 25
  betting.act(:drop)
  betting.act(:call)
  expect betting.turn() is none
  expect betting.stakes() == [2, 27, 2, 27, 27]
}

test "a raise is at least the last one, unless it's all in" {
  var betting = after([100, 100, 15, 12, 100], [:raise(10)])
  expect betting.act(:raise(each(Int.min_value(), 0, 9))) fails :too_small(10)
  expect betting.act(:raise(each(89, Int.max_value()))) fails :too_large(88)
  betting.act(:call)
  betting.act(:raise(3))
  expect betting.act(:raise(1)) fails :cannot_raise
  betting.act(:call)
  expect betting.stakes() == [12, 12, 15, 12, 2]
  expect betting.raise_limits(4) == (10, 85)
}

test "the least bet goes back to the ante in each round" {
  var betting = after([100; seats], [:raise(10), :call, :call, :call, :call])
  betting.next_round()
  expect betting.raise_limits(0) == (2, 88)
}

test "the last lookout left has nothing to decide" {
  betting = after([100; seats], [:drop, :drop, :drop, :drop])
  expect betting.is_over() and betting.still_in() == [4]
}

test "nobody bets against rivals who are all in" {
  var betting = after([30, 470, 0, 0, 0], [:raise(28)])
  expect betting.act(:raise(28)) fails :cannot_raise
  betting.act(:call)
  betting.next_round()
  expect betting.turn() is none
}

// The rules of betting, worked out from the list of moves alone, with no other state to go stale.
data Model {
  chips: [Chips; seats],
  ante: Chips,
  opener: Seat,
  round: Int = 0,
  moves: List<Move> = [],
}

fn Model.stakes(self) -> List<Int> {
  var stakes: List<Int> = @chips.map(held => Int(min(held, @ante)))
  for move in @moves {
    called = min(stakes.max() else 0, @chips[move.seat])
    match move.action {
      :drop => {}
      :call => stakes[move.seat] = called
      :raise(amount) => stakes[move.seat] = called + amount
    }
  }

  stakes
}

fn Model.is_in(self, seat: Seat) -> Bool {
  @chips[seat] > 0 and not @moves.any(move => move.seat == seat and move.action is :drop)
}

fn Model.with_chips_left(self) -> List<Seat> {
  valley.everyone.filter(seat => @is_in(seat) and @stakes()[seat] < @chips[seat])
}

fn Model.this_round(self) -> List<Move> { @moves.filter(move => move.round == @round) }

fn Model.owed(self, seat: Seat) -> Int {
  min(@stakes().max() else 0, @chips[seat]) - @stakes()[seat]
}

fn Model.turn(self) -> Seat? {
  first = @this_round().last().map(move => move.seat + 1) else @opener
  able = @with_chips_left()
  waiting = able.filter(seat => {
    @owed(seat) > 0 or (able.size > 1 and @this_round().all(move => move.seat != seat))
  })

  try waiting.min_by(seat => (seat - first).floor_mod(seats))
}

fn Model.raise_limits(self, seat: Seat) -> (Int, Int)? {
  most = @chips[seat] - @stakes()[seat] - @owed(seat)
  if most == 0 or @with_chips_left() == [seat] { return none }
  var least: Int = @ante
  for move in @this_round() {
    if move.action is :raise(amount) { least = max(least, amount) }
  }

  (min(least, most), most)
}

// Raises are chosen from the limits, since few random amounts would be near them.
type Choice = drops | calls | raises_least(plus: Nudge) | raises_most(plus: Nudge)
type Nudge = Int where -1 <= it <= 3
type Stack = Int where 0 <= it <= 100
type Ante = Int where 1 <= it <= 6

test "the turns, prices and limits match a plain model" (
  stacks: [Stack; seats],
  ante: Ante,
  opener: Seat,
  choices: List<Choice>,
) {
  var chips: [Chips; seats] = [0; seats]
  for seat, stack in stacks { chips[seat] = stack }
  var betting = Betting(chips, ante, opener), model = Model { chips, ante, opener }, played = 0
  loop {
    expect betting.stakes() == model.stakes() and betting.moves == model.moves
    expect betting.still_in() == valley.everyone.filter(seat => model.is_in(seat))
    expect betting.turn() == model.turn()
    seat = model.turn() else {
      expect betting.is_over() == (model.round == 2 or betting.still_in().size <= 1)
      if betting.is_over() { return }
      betting.next_round()
      model.round += 1
      continue
    }

    limits = model.raise_limits(seat)
    expect not betting.is_over() and betting.raise_limits(seat) == limits
    (least, most) = limits else (1, 0)
    action = match choices.get(played) else Choice.calls {
      :drops => Action.drop
      :calls => :call
      :raises_least(plus) => :raise(least + plus)
      :raises_most(plus) => :raise(most + plus)
    }

    played += 1
    if action is :raise(amount) and not (least <= amount <= most) {
      expect betting.act(action) fails
    } else {
      betting.act(action)
      (pot, owed) = (model.stakes().sum(), model.owed(seat))
      is_all_in = match action {
        :drop => false
        :call => model.stakes()[seat] + owed == chips[seat]
        :raise(amount) => amount == most
      }

      model.moves.push(Move { seat, round: model.round, action, pot, owed, is_all_in })
    }
  }
}
