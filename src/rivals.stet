// The computer lookouts. Each decides from its own View and a whim, and is given nothing else.
import random { Rng }
import ./betting { Action }
import ./odds
import ./view { View }

// `bluffing` is how often they bluff when everything favors it, and `caution` is how many times the
// break-even chance they need before they call. `sizing` is their usual bet, as a part of the pot.
pub table Rival | bluffing: F64 | caution: F64 | sizing: F64 {
  ada           | 0.3           | 1.0          | 0.7
  cal           | 0.6           | 0.9          | 0.9
  ivo           | 0.1           | 1.2          | 0.6
  rosa          | 0.25          | 0.6          | 0.5
}

pub fn Rival.decide(self, view: View, edit whims: Rng) -> Action uses nothing {
  weighed = odds.weigh(view)
  if view.betting.raise_limits(view.seat) is some((least, most))
      and (is_worth_raising(view, weighed.chance, edit whims)
        or whims.chance(@bluffing * room_to_bluff(view, weighed.appearance))) {
    // Bluffs and honest bets are sized alike, so that the size gives nothing away.
    pot = view.betting.pot() + view.betting.owed(view.seat)
    wanted = F64(pot) * @sizing * (0.75 + 0.5 * whims.float())
    return :raise(wanted.round().to_int_clamped(least, most))
  }

  if weighed.chance >= @caution * break_even(view) { :call } else { :drop }
}

// A strong hand sometimes lies low, or else a check would always be safe to bet into.
fn is_worth_raising(view: View, chance: F64, edit whims: Rng) -> Bool {
  is_strong = if view.betting.owed(view.seat) > 0 {
    chance > 0.75
  } else {
    odds.strength(chance, view.betting.still_in().size) > 0.6
  }

  is_strong and whims.chance(0.85)
}

// From 0 to 1. A bluff is best when the hints point to the bluffer's hill, and nobody has bet.
fn room_to_bluff(view: View, appearance: F64) -> F64 {
  story = min(2.0 * appearance, 1.0)
  if view.betting.owed(view.seat) > 0 { story / 5.0 } else { story }
}

// The chance at which a call neither gains nor loses. It counts only chips that the caller can win.
fn break_even(view: View) -> F64 {
  owed = view.betting.owed(view.seat)
  stake = view.betting.players[view.seat].stake + owed
  F64(owed) / F64(view.betting.players.sum(player => min(player.stake, stake)) + owed)
}
