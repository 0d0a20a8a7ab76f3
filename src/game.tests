// Everyone calls, after going all in if they can and `is_reckless` is set.
fn Game.bet_to_the_end(edit self, is_reckless: Bool) {
  while not @flash.betting.is_over() {
    seat = @flash.betting.turn() else {
      _ = @next_round()
      continue
    }

    limits = @flash.betting.raise_limits(seat)
    @act(if is_reckless and limits is some((_, most)) { :raise(most) } else { :call })
  }
}

expect [1, 5, 6, 10, 11].map(number => ante(number)) == [2, 2, 4, 4, 6]
expect ante(Int.max_value()) == 500

test "the opening turn goes round the hills, and the storm passes after its last flash" {
  var game = Game(6, random.new(1))
  for opener in [1, 2, 3, 4, 0] {
    expect game.flash.betting.turn() == opener
    game.bet_to_the_end(is_reckless: false)
    expect game.ending(0) is none
    game.next_flash()
  }

  game.bet_to_the_end(is_reckless: false)
  expect game.ending(0) == :storm_passed
}

test "when everyone goes all in, the nearest takes everything and the rest are broke" {
  var game = Game(6, random.new(1))
  game.bet_to_the_end(is_reckless: true)
  winners = valley.nearest(valley.everyone, game.flash.showdown().strike)
  for seat in valley.everyone {
    expect game.ending(seat) == if winners == [seat] { :took_everything } else { :broke }
  }
}

test "the betting has no effect on where the strike was" (seed: u32) {
  var calm = Game(1, random.new(seed)), wild = Game(1, random.new(seed))
  calm.bet_to_the_end(is_reckless: false)
  wild.bet_to_the_end(is_reckless: true)
  expect calm.flash.showdown().strike == wild.flash.showdown().strike
}
