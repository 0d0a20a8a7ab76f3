// Helpers that judge a move by what the real pot would pay, without any of the rivals' odds.
import random
import ./betting { Action, Betting }
import ./fixtures { bet_to_the_end }
import ./flash { Flash, Turn }
import ./pot { Chips, Entry, Losses }
import ./valley { Point, seats }

// The turns of a flash with uneven stacks and random betting.
pub fn drawn_turns(seed: Int, deep_stack: Chips = 100) -> List<Turn> {
  var rng = random.new(seed), chips: [Chips; seats] = [0; seats]
  for edit held in chips {
    held = rng.between(1, if rng.chance(0.3) { 10 } else { deep_stack })
  }

  var flash = Flash(Betting(chips, 2, opener: rng.below(seats)), edit rng)
  bet_to_the_end(edit flash, view => {
    if rng.chance(0.3) and view.betting.raise_limits(view.seat) is some((least, most)) {
      return :raise(rng.between(least, min(4 * least, most)))
    }

    if rng.chance(0.2) { :drop } else { :call }
  })

  flash.turns()
}

pub fn played(take betting: Betting, action: Action) -> Betting {
  betting.act(action)
  betting
}

// Each way that the round could end, if all the others give one of these replies.
pub fn endings(betting: Betting, replies: [Action]) -> List<Betting> {
  if betting.turn() is none { return [betting] }
  replies.flat_map(reply => endings(played(betting, reply), replies))
}

pub fn settled(ending: Betting, strike: Point) -> Losses {
  var entries = [Entry { stake: 0, is_in: false, distance: 0 }; seats]
  for seat, player in ending.players {
    distance = valley.squared_steps(valley.hills[seat], strike)
    entries[seat] = Entry { stake: player.stake, is_in: player.is_in, distance }
  }

  pot.settle(entries)
}

// Returns whether, if everyone called, some strike on its maker's ring would cost them more chips
// than a call would have put at stake.
pub fn could_cost_more_than_a_call(turn: Turn) -> Bool {
  seat = turn.move.seat
  called = turn.view.betting.players[seat].stake + turn.move.owed
  [ending] = endings(played(turn.view.betting, turn.move.action), [:call]) else panic("not one")
  turn.view.ring().any(strike => settled(ending, strike)[seat].sum() > called)
}
