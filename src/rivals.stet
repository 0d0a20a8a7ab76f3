// The computer lookouts. Each decides from its own View, any Doubt and a whim, and is given
// nothing else.
import random { Rng }
import ./betting { Action }
import ./cast { you }
import ./doubt { Doubt }
import ./odds { Odds, Payout }
import ./pot { Chips }
import ./valley { Seat }
import ./view { View }

// `bluffing` is how often they bluff when everything favors it, and `caution` is how many times the
// price of a call they need to expect back. `sizing` is their usual bet, as a part of the pot.
pub table Rival | bluffing: F64 | caution: F64 | sizing: F64 {
  ada           | 0.3           | 1.0          | 0.7
  cal           | 0.6           | 0.9          | 0.9
  ivo           | 0.1           | 1.2          | 0.6
  rosa          | 0.25          | 0.6          | 0.5
}

// Returns none for the person at the keyboard.
pub fn Rival.at(seat: Seat) -> Rival? {
  if seat == you { none } else { Rival.all[seat - 1] }
}

pub fn Rival.decide(self, view: View, doubt: Doubt?, edit whims: Rng) -> Action uses nothing {
  // A call that might bring back less than its price has to have some hope of gaining a chip.
  claim if result is :call and odds.weigh(view).call.least < F64(view.betting.owed(view.seat)) {
    odds.weigh(view).call.most >= F64(view.betting.owed(view.seat)) + 1.0
  }

  // Nobody drops out when a call is sure to bring back its price.
  claim if odds.weigh(view).call.least >= F64(view.betting.owed(view.seat)) { result is not :drop }

  weighed = odds.weigh(view)
  if view.betting.raise_limits(view.seat) is some((least, most))
      and (is_worth_raising(view, weighed.chance, edit whims)
        or whims.chance(@bluffing * room_to_bluff(view, weighed))) {
    // Bluffs and honest bets are sized alike, so that the size gives nothing away.
    pot = view.betting.pot() + view.betting.owed(view.seat)
    wanted = F64(pot) * @sizing * (0.75 + 0.5 * whims.float())
    return :raise(wanted.round().to_int_clamped(least, most))
  }

  price = F64(view.betting.owed(view.seat))
  is_doubtful = doubt?.reaches_latest_raise(view.betting) else false
  if @is_worth_calling(price, weighed.call, is_doubtful) { :call } else { :drop }
}

// All that doubt ever does is turn dropping out into a call, and only when the latest bet or raise
// is the doubted lookout's and within the limit. It leaves the same whims for later moves. Nothing
// calls this: it's here to be proved.
pub fn doubt_only_adds_calls(
  rival: Rival,
  view: View,
  doubt: Doubt,
  whims: Rng,
) -> ProofOnly<Bool> {
  claim result

  var first = copy whims, second = copy whims
  (usual, action) = (rival.decide(view, none, edit first), rival.decide(view, doubt, edit second))
  proof doubt_never_stops_a_call(rival, view.betting.owed(view.seat), odds.weigh(view).call)
  proof_only(
    identical(first, second)
      and (action == usual
        or (usual is :drop and action is :call and any size: Int {
          size <= doubt.limit and betting.is_latest_raise(doubt.seat, size, view.betting.moves)
        }))
  )
}

proof fn doubt_never_stops_a_call(rival: Rival, owed: Chips, payout: Payout) {
  claim if rival.is_worth_calling(F64(owed), payout, false) {
    rival.is_worth_calling(F64(owed), payout, true)
  }
}

// Caution only comes into it when a call could either gain or lose.
fn Rival.is_worth_calling(self, price: F64, payout: Payout, is_doubtful: Bool) -> Bool {
  caution = doubt.needed_return(@caution, is_doubtful)

  // Half a chip doesn't count, since a split pot's odd one may go to the other lookout.
  could_gain = payout.most >= price + 1.0
  payout.least >= price or (could_gain and payout.expected >= caution * price)
}

// A strong hand sometimes lies low, or else a check would always be safe to bet into.
fn is_worth_raising(view: View, chance: F64, edit whims: Rng) -> Bool {
  is_strong = if view.betting.owed(view.seat) > 0 {
    chance > 0.75
  } else {
    odds.strength(chance, view.betting.still_in().size) > 0.6
  }

  is_strong and whims.chance(0.85)
}

// From 0 to 1. A bluff is best when the hints point to the bluffer's hill, and nobody has bet.
fn room_to_bluff(view: View, weighed: Odds) -> F64 {
  owed = view.betting.owed(view.seat)

  // Those who are all in can't be scared off, and may leave nothing to bluff for.
  if weighed.scared_off.expected <= F64(owed) { return 0.0 }
  story = min(2.0 * weighed.appearance, 1.0)
  if owed > 0 { story / 5.0 } else { story }
}
