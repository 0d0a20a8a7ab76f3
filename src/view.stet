// All that one lookout knows about a flash, and what follows from it.
import ./betting { Betting }
import ./hints { Hint }
import ./valley { Count, Point, Seat }

pub data View { seat: Seat, count: Count, hints: List<Hint>, betting: Betting }

// Returns whether a strike at this place would fit the lookout's count and the hints.
pub fn View.allows(self, place: Point) -> Bool {
  valley.count(@seat, place) == @count and @hints.all(hint => hint.allows(place))
}

// The places where the strike could have been. Betting aside, they're all equally likely.
pub fn View.ring(self) -> List<Point> {
  claim every place in valley.points { result.has(place) == @allows(place) }

  valley.points.filter(place => @allows(place))
}
