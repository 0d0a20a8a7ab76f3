// Judges a move of a finished flash: what chance its maker had, and whether it was a bluff.
import ./flash { Turn }
import ./odds
import ./percent

pub fn chance(turn: Turn) -> F64 {
  // A chance is weighed from what the move's maker knew then, with no hindsight.
  claim odds.chances.calls.size == 1
  claim last odds.chances(view) returned chances
    and identical(view, turn.view)
    and identical(result, chances[view.seat])

  odds.chances(turn.view)[turn.view.seat]
}

pub fn is_bluff(turn: Turn) -> Bool {
  // Nobody is called a bluffer who could see that they'd lose no more than a call put at stake.
  claim if result {
    any strike in turn.view.ring() { turn.view.risks_more_than_a_call(strike) }
  }

  turn.move.action is :raise(_)
    and is_under_even_share(chance(turn), turn.view.betting.still_in().size)
    and turn.view.could_lose_a_raise()
}

// This goes by the whole percentage that's printed, so that the player can check it.
fn is_under_even_share(share: F64, lookouts: Int) -> Bool {
  percent.rounded(share) * F64(lookouts) < 100.0
}
