// Pays the pot. It's worked out rival by rival, so side pots need no rules of their own: the nth
// chip of anyone's stake can only be won by a lookout who also staked n chips.
part proofs/pot

import ./valley { Seat, seats }

pub const starting_chips = 100
pub const all_chips = seats * starting_chips

pub type Chips = Int where 0 <= it <= all_chips

// One lookout's part in a showdown. The distance can be in any unit.
pub data Entry { stake: Chips, is_in: Bool, distance: Int }

// For each rival's stake, how many of its chips each lookout won: `losses[rival][winner]`. The rest
// of a stake goes back to its owner.
pub type Losses = [[Chips; seats]; seats]

pub spec fn beats(winner: Entry, rival: Entry) -> Bool {
  winner.is_in and (not rival.is_in or winner.distance < rival.distance)
}

pub spec fn wins_outright(entries: [Entry; seats], seat: Seat) -> Bool {
  every other in 0..seats { other == seat or beats(entries[seat], entries[other]) }
}

pub spec fn ties(a: Entry, b: Entry) -> Bool { a.is_in and b.is_in and a.distance == b.distance }

// The largest stake of anyone who beat this lookout, or 0 if nobody did.
pub spec fn stake_against(entries: [Entry; seats], seat: Seat) -> Int {
  var largest = 0
  for other in entries {
    if beats(other, entries[seat]) { largest = max(largest, other.stake) }
  }

  largest
}

// A lookout's side pot is the part of each stake that they matched, and nobody who beat them did.
// This is how much of a stake of this size is in it.
pub spec fn side_pot(entries: [Entry; seats], seat: Seat, stake: Int) -> Int {
  max(min(entries[seat].stake, stake) - stake_against(entries, seat), 0)
}

// What a lookout won together with those who tie with them.
pub spec fn won_with_ties(entries: [Entry; seats], seat: Seat, won: [Chips; seats]) -> Int {
  valley.everyone.sum(other => if ties(entries[other], entries[seat]) { won[other] } else { 0 })
}

// What must hold of the chips that each lookout won from the first `paid` chips of a rival's stake.
pub spec fn is_fair(entries: [Entry; seats], rival: Seat, won: [Chips; seats], paid: Int) -> Bool {
  at_stake = min(entries[rival].stake, paid)
  won.sum() <= at_stake and every seat in 0..seats {
    matched = min(entries[seat].stake, at_stake)

    // Nobody wins more from a rival than they staked themselves.
    won[seat] <= matched
      // Chips only go to someone who stayed in, from someone who dropped out or was farther off.
      and (won[seat] == 0 or beats(entries[seat], entries[rival]))
      // An outright winner gets every chip that they matched.
      and (won[seat] == matched or seat == rival or not wins_outright(entries, seat))
  }
}

// Who gets the first `paid` chips of a rival's stake, whatever the sizes of the stakes.
pub spec fn fills_side_pots(
  entries: [Entry; seats],
  rival: Seat,
  won: [Chips; seats],
  paid: Int,
) -> Bool {
  opaque
  at_stake = min(entries[rival].stake, paid)

  // The rival loses every chip that's matched by someone who beat them, and keeps the rest.
  won.sum() == min(at_stake, stake_against(entries, rival)) and every seat in 0..seats {
    owed = side_pot(entries, seat, at_stake)

    // A lookout wins nothing outside their side pot, and shares that only with those who tie.
    won[seat] <= owed
      and (won_with_ties(entries, seat, won) >= owed or not beats(entries[seat], entries[rival]))
  }
}

pub spec fn has_tie(entries: [Entry; seats], seat: Seat) -> Bool {
  any other in 0..seats { other != seat and ties(entries[other], entries[seat]) }
}

// A lookout who's in is paid their side pot, and only gets less if there's a tie to share it with.
pub spec fn gets_side_pot(entries: [Entry; seats], losses: Losses, seat: Seat) -> Bool {
  opaque
  paid = entries[seat].stake + net_gain(losses, seat)
  owed = entries.sum(other => side_pot(entries, seat, other.stake))
  not entries[seat].is_in or paid == owed or (paid < owed and has_tie(entries, seat))
}

// Lookouts who tie, with equal stakes, gain the same to within one chip.
pub spec fn splits_evenly(entries: [Entry; seats], losses: Losses) -> Bool {
  every a in 0..seats {
    every b in 0..seats {
      not ties(entries[a], entries[b])
        or entries[a].stake != entries[b].stake
        or net_gain(losses, a) <= net_gain(losses, b) + 1
    }
  }
}

pub fn settle(entries: [Entry; seats]) -> Losses {
  claim every rival in 0..seats { is_fair(entries, rival, result[rival], all_chips) }
  claim every rival in 0..seats { fills_side_pots(entries, rival, result[rival], all_chips) }
  claim every seat in 0..seats { gets_side_pot(entries, result, seat) }
  claim splits_evenly(entries, result)

  var losses: Losses = [[0; seats]; seats]
  var totals = [0; seats]
  for chip in 0..all_chips {
    // So far, the pot has been paid as if no stake were larger than `chip`.
    invariant every seat in 0..seats { is_fair(entries, seat, losses[seat], chip) }
    invariant every seat in 0..seats { fills_side_pots(entries, seat, losses[seat], chip) }
    invariant every seat in 0..seats { totals[seat] == losses.sum(won => won[seat]) }
    invariant is_even(entries, totals)

    for rival in 0..seats {
      invariant every seat in 0..seats {
        is_fair(entries, seat, losses[seat], if seat < rival { chip + 1 } else { chip })
      }

      invariant every seat in 0..seats {
        fills_side_pots(entries, seat, losses[seat], if seat < rival { chip + 1 } else { chip })
      }

      invariant every seat in 0..seats { totals[seat] == losses.sum(won => won[seat]) }
      invariant is_even(entries, totals)

      if chip < entries[rival].stake and taker(entries, rival, chip, totals) is some(winner) {
        spec before = losses[rival]
        losses[rival][winner] += 1
        proof one_more_chip(entries, rival, chip, winner, before, losses[rival])
        totals[winner] += 1
      }
    }
  }

  prove every seat in 0..seats { gets_side_pot(entries, losses, seat) } by {
    adds_up_to_side_pot(entries, losses, seat)
  }

  proof ties_lose_alike(entries, losses)
  losses
}

// Returns who wins one chip of a rival's stake, or none if the rival keeps it. Of lookouts who tie,
// it goes to the one who has won least so far, which splits a pot evenly.
fn taker(entries: [Entry; seats], rival: Seat, chip: Chips, totals: [Int; seats]) -> Seat? {
  claim if result is some(winner) {
    chip < entries[winner].stake and beats(entries[winner], entries[rival])
  }

  claim every seat in 0..seats {
    if seat != rival and chip < entries[seat].stake and wins_outright(entries, seat) {
      result == seat
    }
  }

  claim (result is not none) == (chip < stake_against(entries, rival))
  claim if result is some(winner) { stake_against(entries, winner) <= chip }

  claim if result is some(winner) {
    every seat, entry in entries {
      if ties(entry, entries[winner]) and chip < entry.stake { totals[winner] <= totals[seat] }
    }
  }

  var best: Seat? = none
  for seat, entry in entries {
    if not entry.is_in or entry.stake <= chip { continue }
    if entries[rival].is_in and entries[rival].distance <= entry.distance { continue }
    if best is some(leader)
        and (entries[leader].distance, totals[leader]) <= (entry.distance, totals[seat]) {
      continue
    }

    best = seat
  }

  best
}

// What a lookout won from all their rivals, less what they lost to them.
pub fn net_gain(losses: Losses, seat: Seat) -> Int {
  losses.sum(won => won[seat]) - losses[seat].sum()
}
