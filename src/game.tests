import ./fixtures { bet_to_the_end }
import ./view { View }

fn always_call(_view: View) -> Action { :call }

fn go_all_in(view: View) -> Action {
  if view.betting.raise_limits(view.seat) is some((_, most)) { :raise(most) } else { :call }
}

expect [1, 5, 6, 10, 11].map(number => ante(number)) == [2, 2, 4, 4, 6]
expect ante(Int.max_value()) == 500

test "the opening turn goes round the hills, and the storm passes after its last flash" {
  var game = Game(6, random.new(1))
  for opener in [1, 2, 3, 4, 0] {
    expect game.flash.betting.turn() == opener
    bet_to_the_end(edit game, always_call)
    expect game.ending(0) is none
    game.next_flash()
  }

  bet_to_the_end(edit game, always_call)
  expect game.ending(0) == :storm_passed
}

test "when everyone goes all in, the nearest takes everything and the rest are broke" {
  var game = Game(6, random.new(1))
  bet_to_the_end(edit game, go_all_in)
  winners = valley.nearest(valley.everyone, game.flash.showdown().strike)
  for seat in valley.everyone {
    expect game.ending(seat) == if winners == [seat] { :took_everything } else { :broke }
  }
}

test "the betting has no effect on where the strike was" (seed: u32) {
  var calm = Game(1, random.new(seed)), wild = Game(1, random.new(seed))
  bet_to_the_end(edit calm, always_call)
  bet_to_the_end(edit wild, go_all_in)
  expect calm.flash.showdown().strike == wild.flash.showdown().strike
}

// Plays a whole storm, and returns each flash as its betting ended.
fn storm(length: FlashNumber, seed: u32, choose: fn(View) -> Action) -> List<Flash> {
  var game = Game(length, random.new(seed)), flashes = List<Flash>()
  loop {
    bet_to_the_end(edit game, choose)
    flashes.push(game.flash)
    if game.number == length { return flashes }
    game.next_flash()
  }
}

test "a seed fixes every strike and hint of the storm, however anyone bets" (seed: u32) {
  (calm, wild) = (storm(4, seed, always_call), storm(4, seed, go_all_in))
  for at, flash in wild {
    expect flash.showdown().strike == calm[at].showdown().strike

    // A flash that ends early has fewer hints.
    expect flash.public_hints() == calm[at].public_hints()[..flash.betting.round]
  }
}

test "each flash has a strike of its own, and they fall all over the valley" {
  strikes = storm(600, 1, always_call).map(flash => flash.showdown().strike)

  // By chance alone, 600 strikes fall on about 507 different points, and 50 in each of 12 squares.
  expect Set.of(strikes).size > 470
  squares = strikes.group_by(strike => (strike.x / 12, strike.y / 12))
  expect squares.size == 12 and squares.all((_, inside) => 25 < inside.size < 75)
}

test "the ante that's taken goes up by 2 every five flashes" {
  expect storm(11, 1, always_call).map(flash => flash.betting.ante)
    == [2, 2, 2, 2, 2, 4, 4, 4, 4, 4, 6]
}
