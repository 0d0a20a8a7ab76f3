part of flash

// Carries what's known of the pot's entries over to the showdown's own strike, stakes and chips.
proof fn follows_from_entries(showdown: Showdown, entries: [Entry; seats], seat: Seat) {
  require every at, player in showdown.players {
    entries[at].stake == player.stake
      and entries[at].is_in == player.is_in
      and entries[at].distance == squared_distance(showdown, at)
  }

  require showdown.chips[seat] - showdown.players[seat].chips
    == entries[seat].stake + pot.net_gain(showdown.losses, seat)
  require every rival in 0..seats {
    pot.is_fair(entries, rival, showdown.losses[rival], pot.all_chips)
  }

  require betting.drops_are_covered(showdown.players)
  require pot.fills_side_pots(entries, seat, showdown.losses[seat], pot.all_chips)
  require pot.gets_side_pot(entries, showdown.losses, seat)
  claim is_paid_fairly(showdown, seat)
  claim is_paid_their_side_pot(showdown, seat)

  prove is_sole_nearest(showdown, seat) == pot.wins_outright(entries, seat)

  if entries[seat].is_in {
    prove nearer_stake(showdown, seat) == pot.stake_against(entries, seat)
    prove is_tied(showdown, seat) == pot.has_tie(entries, seat)
  }
}
