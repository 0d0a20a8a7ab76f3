// One hand of the game. This module alone holds the strike. Until the betting is over, all that it
// gives out is each lookout's View.
part proofs/flash

import random { Rng }
import ./betting { Action, Betting, Move, Player }
import ./hints { Hint, hints_per_flash }
import ./pot { Chips, Entry, Losses }
import ./valley { Point, Seat, seats }
import ./view { View }

pub type Flash {
  strike: Point,
  hints: [Hint; hints_per_flash],
  pub readonly betting: Betting,
  before_moves: List<Betting> = [],  // This is the betting as it stood just before each move.
}
  claim every hint in @hints { hint.allows(@strike) }
  // Nothing that happens in the betting moves the strike or changes a hint.
  claim every method { @strike == old @strike and @hints == old @hints }
  claim @before_moves.size == @betting.moves.size
  // Nothing that happens later changes what a lookout is remembered to have known at a move.
  claim every method {
    every at in 0..(old @betting).moves.size {
      at < @betting.moves.size and identical(@known_at(at), (old self).known_at(at))
    }
  }

// What the maker of one of the flash's moves is remembered to have known.
spec fn Flash.known_at(self, at: Int) -> View? {
  @view_at(try @before_moves.get(at), (try @betting.moves.get(at)).seat)
}

pub spec fn Flash.has_same_strike(self, other: Flash) -> Bool { @strike == other.strike }

pub spec fn Flash.has_same_hints(self, other: Flash) -> Bool { @hints == other.hints }

pub fn Flash.new(take betting: Betting, edit weather: Rng) -> Flash {
  require betting.moves.is_empty()
  claim identical(result.betting, old betting)

  // The strike is drawn once and kept, so it's spread just as `draw_strike` spreads it.
  claim draw_strike.calls.size == 1 and last draw_strike returned strike and strike == result.strike

  // The questions come from new random numbers. The strike's own would give it away.
  claim before hints.draw(_, fresh) {
    any draw_strike(left) returned _ { identical(left, fresh) }
  }

  strike = draw_strike(edit weather)
  Flash { strike, hints: hints.draw(strike, edit weather), betting }
}

fn draw_strike(edit weather: Rng) -> Point {
  Point { x: weather.below(valley.width), y: weather.below(valley.height) }
}

pub fn Flash.view(self, seat: Seat) -> View {
  // Every count comes from the one strike, which neither a count nor a hint ever rules out.
  claim result.seat == seat and result.count == valley.count(seat, @strike)
  claim result.allows(@strike)

  // No hint comes out before its round.
  claim result.hints.size == @betting.round and result.hints.is_prefix_of(@hints)

  @view_at(@betting, seat)
}

fn Flash.view_at(self, betting: Betting, seat: Seat) -> View {
  View { seat, count: valley.count(seat, @strike), hints: @hints[..betting.round], betting }
}

pub fn Flash.public_hints(self) -> List<Hint> { @hints[..@betting.round] }

// A lookout can't tell two flashes apart if their own count and all that's public are the same,
// however the strikes, the other counts and the hints to come may differ.
pub proof fn view_keeps_secrets(a: Flash, b: Flash, seat: Seat) {
  require identical(a.betting, b.betting) and a.public_hints() == b.public_hints()
  require a.view(seat).count == b.view(seat).count

  claim identical(a.view(seat), b.view(seat))
}

pub fn Flash.act(edit self, action: Action) {
  // What's remembered is the view that the lookout had on that turn.
  claim if succeeds and (old @betting).turn() is some(seat) {
    @known_at((old @betting).moves.size) is some(known) and identical(known, (old self).view(seat))
  }

  before = @betting

  // allow(slow-guard): checking that it's someone's turn only loops over the five seats.
  @betting.act(action)
  @before_moves.push(before)
}

// Starts the next round of betting, and returns the hint that opens it.
pub fn Flash.next_round(edit self) -> Hint {
  claim result.allows(@strike)

  @betting.next_round()
  @hints[@betting.round - 1]
}

// A move, and all that its maker knew as they made it.
pub data Turn { move: Move, view: View }

// These have the counts in them, so they're only given out once the betting is over.
pub fn Flash.turns(self) -> List<Turn> {
  require @betting.is_over()
  proved require @betting.is_over()
  claim result.size == @betting.moves.size
  claim every at, turn in result {
    turn.move == @betting.moves[at] and @known_at(at) is some(known) and identical(turn.view, known)
  }

  List.filled_by(@before_moves.size, at => {
    move = @betting.moves[at]
    Turn { move, view: @view_at(@before_moves[at], move.seat) }
  })
}

pub type Showdown {
  pub readonly strike: Point,
  pub readonly players: [Player; seats],
  pub readonly losses: Losses,
  pub readonly chips: [Chips; seats],  // This is what each lookout has once the pot is paid.
}

pub fn Flash.showdown(self) -> Showdown {
  require @betting.is_over()
  proved require @betting.is_over()
  claim result.strike == @strike and result.players == @betting.players

  claim betting.is_level(result.players)

  // No chip is made or lost.
  claim result.chips.sum() == @betting.players.sum(player => player.chips + player.stake)
  claim every seat in 0..seats { is_paid_fairly(result, seat) }
  claim every seat in 0..seats { is_paid_their_side_pot(result, seat) }
  claim every seat in 0..seats { is_paid_as_recorded(result, seat) }
  claim every a in 0..seats {
    every b in 0..seats { are_paid_alike(result, a, b) }
  }

  players = @betting.players
  var entries = [Entry { stake: 0, is_in: false, distance: 0 }; seats]
  for seat, player in players {
    invariant every done in 0..seat { entries[done] == entry(done, players[done], @strike) }

    entries[seat] = entry(seat, player, @strike)
  }

  losses = pot.settle(entries)
  var chips: [Chips; seats] = [0; seats]
  for seat, player in players {
    invariant every done in 0..seat {
      chips[done] == players[done].chips + players[done].stake + pot.net_gain(losses, done)
    }

    chips[seat] = player.chips + player.stake + pot.net_gain(losses, seat)
  }

  showdown = Showdown { strike: @strike, players, losses, chips }
  prove every seat in 0..seats {
    is_paid_fairly(showdown, seat) and is_paid_their_side_pot(showdown, seat)
  } by {
    follows_from_entries(showdown, entries, seat)
  }

  showdown
}

fn entry(seat: Seat, player: Player, strike: Point) -> Entry {
  distance = valley.squared_steps_from(seat, strike)
  Entry { stake: player.stake, is_in: player.is_in, distance }
}

// The rules of the pot, as a lookout would check them by counting their chips afterward.
pub spec fn is_paid_fairly(showdown: Showdown, seat: Seat) -> Bool {
  player = showdown.players[seat]
  paid = showdown.chips[seat] - player.chips
  matched = showdown.players.sum(other => min(other.stake, player.stake))
  0 <= paid <= matched
    and (every rival in 0..seats { showdown.losses[rival][seat] <= player.stake })
    and (player.is_in or paid == 0)
    and (paid == matched or not is_sole_nearest(showdown, seat))
}

pub spec fn is_sole_nearest(showdown: Showdown, seat: Seat) -> Bool {
  showdown.players[seat].is_in and every rival in 0..seats {
    rival == seat
      or not showdown.players[rival].is_in
      or squared_distance(showdown, seat) < squared_distance(showdown, rival)
  }
}

// A lookout who's in wins the part of every stake that they matched and no nearer lookout did. They
// get no more than that, and only get less if there's a tie to share it with.
pub spec fn is_paid_their_side_pot(showdown: Showdown, seat: Seat) -> Bool {
  opaque
  player = showdown.players[seat]
  paid = showdown.chips[seat] - player.chips
  taken = nearer_stake(showdown, seat)
  side_pot = showdown.players.sum(other => max(min(other.stake, player.stake) - taken, 0))
  not player.is_in or paid == side_pot or (paid < side_pot and is_tied(showdown, seat))
}

// The record of who paid whom, which the winnings lines are printed from, accounts for all that a
// lookout gained or lost. Whoever it has paying them dropped out or was farther off.
pub spec fn is_paid_as_recorded(showdown: Showdown, seat: Seat) -> Bool {
  player = showdown.players[seat]
  won = showdown.losses.sum(paid_to => paid_to[seat])
  showdown.chips[seat] == player.chips + player.stake + won - showdown.losses[seat].sum()
    and every rival, payer in showdown.players {
      showdown.losses[rival][seat] == 0
        or (player.is_in
          and (not payer.is_in
            or squared_distance(showdown, seat) < squared_distance(showdown, rival)))
    }
}

// Lookouts who are in at the same distance, with equal stakes, get the same to within one chip.
pub spec fn are_paid_alike(showdown: Showdown, a: Seat, b: Seat) -> Bool {
  (first, second) = (showdown.players[a], showdown.players[b])
  not (first.is_in and second.is_in and first.stake == second.stake)
    or squared_distance(showdown, a) != squared_distance(showdown, b)
    or showdown.chips[a] - first.chips <= showdown.chips[b] - second.chips + 1
}

// The largest stake of a nearer lookout who stayed in, or 0 if there's none.
pub spec fn nearer_stake(showdown: Showdown, seat: Seat) -> Int {
  var largest = 0
  for rival, player in showdown.players {
    if player.is_in and squared_distance(showdown, rival) < squared_distance(showdown, seat) {
      largest = max(largest, player.stake)
    }
  }

  largest
}

pub spec fn is_tied(showdown: Showdown, seat: Seat) -> Bool {
  any rival, player in showdown.players {
    rival != seat
      and player.is_in
      and squared_distance(showdown, rival) == squared_distance(showdown, seat)
  }
}

pub spec fn squared_distance(showdown: Showdown, seat: Seat) -> Int {
  valley.squared_steps(valley.hills[seat], showdown.strike)
}
