// The rule of doubt: when the rivals doubt the player, which bets, and what that does to a call.
import ./betting { Betting }
import ./cast { you }
import ./tells { Tally }
import ./valley { Seat }

// The rivals doubt this lookout's bets and raises of up to `limit` chips.
pub data Doubt { seat: Seat, limit: Int }

// Returns none unless the finished flashes have shown the player bluffing often enough. The rivals
// never doubt each other.
pub fn Doubt.earned(tally: Tally) -> Doubt? {
  own = tally.rows[you]
  largest_bluff = try own.bluff_sizes.max()
  bluffs = own.bluff_sizes.size
  if bluffs >= 2 and 3 * bluffs > own.bets {
    Doubt { seat: you, limit: 2 * largest_bluff }
  } else {
    none
  }
}

// It's the latest bet or raise that has to be within the limit, and not the price of calling it.
pub fn Doubt.reaches_latest_raise(self, betting: Betting) -> Bool {
  betting.latest_raise() is some((seat, size)) and seat == @seat and size <= @limit
}

// How many times the price of a call a rival needs to expect back.
pub fn needed_return(usual: F64, is_doubtful: Bool) -> F64 {
  if is_doubtful { usual / 2.0 } else { usual }
}
