part of pot

proof fn one_more_chip(
  entries: [Entry; seats],
  rival: Seat,
  chip: Chips,
  winner: Seat,
  before: [Chips; seats],
  after: [Chips; seats],
) {
  require fills_side_pots(entries, rival, before, chip)
  require chip < entries[rival].stake and beats(entries[winner], entries[rival])
  require stake_against(entries, winner) <= chip < entries[winner].stake
  require every seat in 0..seats {
    after[seat] == before[seat] + if seat == winner { 1 } else { 0 }
  }

  claim fills_side_pots(entries, rival, after, chip + 1)

  prove every seat in 0..seats {
    won_with_ties(entries, seat, after)
      == won_with_ties(entries, seat, before)
        + if ties(entries[winner], entries[seat]) { 1 } else { 0 }
  }

  prove every seat in 0..seats {
    if entries[seat].is_in and stake_against(entries, seat) <= chip < entries[seat].stake {
      ties(entries[winner], entries[seat])
    }
  }
}

// Adds up what a lookout won from each rival, and what they kept of their own stake.
proof fn adds_up_to_side_pot(entries: [Entry; seats], losses: Losses, seat: Seat) {
  require every rival in 0..seats { is_fair(entries, rival, losses[rival], all_chips) }
  require every rival in 0..seats { fills_side_pots(entries, rival, losses[rival], all_chips) }
  claim gets_side_pot(entries, losses, seat)

  if entries[seat].is_in {
    prove losses[seat][seat] == 0
    prove entries[seat].stake - losses[seat].sum() == side_pot(entries, seat, entries[seat].stake)
    prove every rival in 0..seats {
      losses[rival][seat] <= side_pot(entries, seat, entries[rival].stake)
    }

    if not has_tie(entries, seat) {
      prove every rival in 0..seats {
        won_with_ties(entries, seat, losses[rival]) == losses[rival][seat]
      }

      prove every rival in 0..seats {
        rival == seat or losses[rival][seat] == side_pot(entries, seat, entries[rival].stake)
      }
    }
  }
}

spec fn is_even(entries: [Entry; seats], totals: [Int; seats]) -> Bool {
  every a in 0..seats {
    every b in 0..seats {
      not ties(entries[a], entries[b])
        or entries[a].stake != entries[b].stake
        or totals[a] <= totals[b] + 1
    }
  }
}

// Those who tie are beaten by the same lookouts, so equal stakes lose the same.
proof fn ties_lose_alike(entries: [Entry; seats], losses: Losses) {
  require every rival in 0..seats { fills_side_pots(entries, rival, losses[rival], all_chips) }
  claim every a in 0..seats {
    every b in 0..seats {
      if ties(entries[a], entries[b]) and entries[a].stake == entries[b].stake {
        losses[a].sum() == losses[b].sum()
      }
    }
  }

  prove every rival in 0..seats {
    losses[rival].sum() == min(entries[rival].stake, stake_against(entries, rival))
  }
}
