// All that one lookout knows about a flash, and what follows from it.
import ./betting { Betting }
import ./hints { Hint }
import ./pot { Entry }
import ./valley { Count, Point, Seat, seats }

pub data View { seat: Seat, count: Count, hints: List<Hint>, betting: Betting }

// Returns whether a strike at this place would fit the lookout's count and the hints.
pub fn View.allows(self, place: Point) -> Bool {
  valley.count(@seat, place) == @count and @hints.all(hint => hint.allows(place))
}

// The places where the strike could have been. Betting aside, they're all equally likely.
pub fn View.ring(self) -> List<Point> {
  claim every place in valley.points { result.has(place) == @allows(place) }

  valley.points.filter(place => @allows(place))
}

// Returns whether a rival could win any of what a bet or raise would now add beyond a call.
pub fn View.could_lose_a_raise(self) -> Bool {
  claim if result {
    any strike in @ring() { @risks_more_than_a_call(strike) }
  }

  @ring().any(place => valley.everyone.any(rival => @could_lose_a_raise_to(rival, place)))
}

fn View.could_lose_a_raise_to(self, rival: Seat, strike: Point) -> Bool {
  claim if result { @risks_more_than_a_call(strike) }

  called = @betting.players[@seat].stake + @betting.owed(@seat)
  player = @betting.players[rival]
  player.is_in and player.chips + player.stake > called and valley.is_nearer(rival, @seat, strike)
}

// By the pot's own rule, this strike would cost the lookout more than a call puts at stake, if
// everyone staked all that they have.
pub spec fn View.risks_more_than_a_call(self, strike: Point) -> Bool {
  opaque
  var entries = [Entry { stake: 0, is_in: false, distance: 0 }; seats]
  for seat, player in @betting.players {
    distance = valley.squared_steps(valley.hills[seat], strike)
    entries[seat] = Entry { stake: player.chips + player.stake, is_in: player.is_in, distance }
  }

  pot.stake_against(entries, @seat) > @betting.players[@seat].stake + @betting.owed(@seat)
}
