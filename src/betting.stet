// The betting on one flash. Everything here is public: it knows nothing of the strike.
import ./hints { hints_per_flash }
import ./pot { Chips, all_chips }
import ./valley { Seat, seats }

// Rounds are numbered by how many hints are out, so the first is 0.
pub type Round = Int where 0 <= it <= hints_per_flash

// Calling when nothing is owed is a check. A raise is by that many chips on top of the call.
pub type Action = drop | call | raise(Int)

// An action as everyone saw it. `pot` and `owed` are from just before it, and `is_all_in` is from
// just after.
pub data Move { seat: Seat, round: Round, action: Action, pot: Int, owed: Chips, is_all_in: Bool }

// `chips` are those still in hand, and `stake` is what has gone into the pot over all the rounds.
pub data Player { chips: Chips, stake: Chips, is_in: Bool, has_acted: Bool = false }

pub type Refusal = cannot_raise | too_small(least: Int) | too_large(most: Int)

pub type Betting {
  pub readonly players: [Player; seats],
  pub readonly ante: Chips,
  pub readonly round: Round = 0,
  pub readonly moves: List<Move> = [],
  opener: Seat,
  next: Seat,        // The turn is the first from here that has something to decide.
  least_raise: Int,  // Only an all-in raise may be for less.
}
  claim @ante > 0 and every move in @moves { move.round <= @round }
  claim is_least_raise(@least_raise, @ante, @moves, @round)
  claim every player in @players { player.chips + player.stake <= all_chips }
  claim drops_are_covered(@players)
  // Whoever has yet to act in a round is never ahead of someone who could still bet.
  claim every waiting in @players {
    every other in @players {
      if waiting.can_bet() and not waiting.has_acted and other.can_bet() {
        waiting.stake <= other.stake
      }
    }
  }
  // Betting only moves a lookout's own chips into their own stake, and dropping out is final.
  claim every method {
    every seat in 0..seats { only_stakes((old @players)[seat], @players[seat]) }
  }

pub spec fn only_stakes(before: Player, after: Player) -> Bool {
  after.chips + after.stake == before.chips + before.stake
    and after.stake >= before.stake
    and (before.is_in or (not after.is_in and after.stake == before.stake))
}

// Someone who's still in has matched the stake of each lookout who dropped out, and so can win it.
pub spec fn drops_are_covered(players: [Player; seats]) -> Bool {
  every player in players {
    player.stake == 0 or any other in players { other.is_in and other.stake >= player.stake }
  }
}

// The least raise is the ante, or the largest raise of this round if that's more.
pub spec fn is_least_raise(least: Int, ante: Chips, moves: [Move], round: Round) -> Bool {
  least >= ante
    and (every move in moves {
      not (move.round == round and move.action is :raise(n) and n > least)
    })
    and (least == ante or any move in moves {
      move.round == round and move.action is :raise(n) and n == least
    })
}

pub fn Player.is_all_in(self) -> Bool { @is_in and @chips == 0 }

fn Player.can_bet(self) -> Bool { @is_in and @chips > 0 }

// Takes the antes. Someone with less puts in what they have, and someone with nothing sits out.
pub fn Betting.new(chips: [Chips; seats], ante: Chips, opener: Seat) -> Betting {
  require ante > 0
  claim never panics
  claim every seat, player in result.players { player.chips + player.stake == chips[seat] }

  var players = [Player { chips: 0, stake: 0, is_in: false }; seats]
  for seat, held in chips {
    stake = min(held, ante)
    players[seat] = Player { chips: held - stake, stake, is_in: held > 0 }
  }

  Betting { players, ante, opener, next: opener, least_raise: ante }
}

pub fn Betting.pot(self) -> Int { @players.sum(player => player.stake) }

pub fn Betting.still_in(self) -> List<Seat> { valley.everyone.filter(seat => @players[seat].is_in) }

// Who made the flash's latest bet or raise and its size, or none if there hasn't been one.
pub fn Betting.latest_raise(self) -> (Seat, Int)? {
  claim if result is some((seat, size)) { is_latest_raise(seat, size, @moves) }
  claim (result is none) == every move in @moves { move.action is not :raise(_) }

  for move in reverse @moves {
    if move.action is :raise(size) { return (move.seat, size) }
  }

  none
}

pub spec fn is_latest_raise(seat: Seat, size: Int, moves: [Move]) -> Bool {
  any at, move in moves {
    move.seat == seat
      and move.action is :raise(amount)
      and amount == size
      and every later in at + 1..moves.size { moves[later].action is not :raise(_) }
  }
}

fn Betting.highest_stake(self) -> Chips {
  var highest: Chips = 0
  for player in @players { highest = max(highest, player.stake) }
  highest
}

// What a call would cost, which is never more than the lookout has.
pub fn Betting.owed(self, seat: Seat) -> Chips {
  min(@highest_stake() - @players[seat].stake, @players[seat].chips)
}

fn Betting.can_be_answered(self, seat: Seat) -> Bool {
  valley.everyone.any(rival => rival != seat and @players[rival].can_bet())
}

// The least and the most that a lookout may raise by, or none if they can't raise.
pub fn Betting.raise_limits(self, seat: Seat) -> (Int, Int)? {
  // A raise needs chips beyond the call, and a rival who could answer it.
  claim (result is not none)
    == (@players[seat].chips > @owed(seat)
      and any rival, player in @players { rival != seat and player.is_in and player.chips > 0 })

  // Only an all-in raise can be for less than the least.
  claim if result is some((least, most)) {
    most == @players[seat].chips - @owed(seat)
      and 0 < least <= most
      and (is_least_raise(least, @ante, @moves, @round) or least == most < @least_raise)
  }

  most = @players[seat].chips - @owed(seat)
  if most > 0 and @can_be_answered(seat) { (min(@least_raise, most), most) } else { none }
}

pub fn Betting.must_act(self, seat: Seat) -> Bool {
  player = @players[seat]
  player.can_bet() and (@owed(seat) > 0 or (not player.has_acted and @can_be_answered(seat)))
}

// Returns none once the round is over.
pub fn Betting.turn(self) -> Seat? {
  // A round only ends when everyone who's in has matched every other stake, or has nothing left.
  claim if result is none { is_level(@players) }

  for step in 0..seats {
    seat = (@next + step) % seats
    if @must_act(seat) { return seat }
  }

  none
}

pub spec fn is_level(players: [Player; seats]) -> Bool {
  every player in players {
    not player.is_in or player.chips == 0 or every other in players { other.stake <= player.stake }
  }
}

pub fn Betting.is_over(self) -> Bool {
  @turn() is none and (@round == hints_per_flash or @players.count(player => player.is_in) <= 1)
}

// Plays the action for the lookout whose turn it is.
pub fn Betting.act(edit self, action: Action) {
  require @turn() is not none, "it's nobody's turn"

  // In particular, no bet or call takes more chips than the lookout has.
  claim never panics
  claim if fails { identical(self, old self) }

  // The action is played as it was given, and that's what everyone sees.
  claim if succeeds and (old self).turn() is some(seat) {
    is_played(action, (old self).owed(seat), (old @players)[seat], @players[seat])
      and @moves.size == (old @moves).size + 1
      and @moves.last() is some(move)
      and move.seat == seat
      and move.action == action
  }

  // Nobody else's chips move, and nobody else drops out.
  claim every seat, player in @players {
    (old self).turn() == seat or player == (old @players)[seat]
  }

  // Just the raises that are outside the limits are refused.
  claim if (old self).turn() is some(seat) {
    succeeds
      == (action is not :raise(_)
        or (action is :raise(amount)
          and (old self).raise_limits(seat) is some((least, most))
          and least <= amount <= most))
  }

  seat = @turn() else panic("it's nobody's turn")
  owed = @owed(seat)
  pot_before = @pot()
  match action {
    :drop => @players[seat].is_in = false
    :call => @players[seat].put_in(owed)
    :raise(amount) => {
      (least, most) = @raise_limits(seat) else fail Refusal.cannot_raise
      if amount < least { fail Refusal.too_small(least) }
      if amount > most { fail Refusal.too_large(most) }
      @players[seat].put_in(owed + amount)
      @least_raise = max(@least_raise, amount)
    }
  }

  @players[seat].has_acted = true
  @next = (seat + 1) % seats
  is_all_in = @players[seat].is_all_in()
  @moves.push(Move { seat, round: @round, action, pot: pot_before, owed, is_all_in })
}

pub spec fn is_played(action: Action, owed: Chips, before: Player, after: Player) -> Bool {
  match action {
    :drop => not after.is_in and after.stake == before.stake
    :call => after.is_in and after.stake == before.stake + owed
    :raise(amount) => after.is_in and after.stake == before.stake + owed + amount
  }
}

fn Player.put_in(edit self, amount: Chips) {
  @chips -= amount
  @stake += amount
}

pub fn Betting.next_round(edit self) {
  require @turn() is none and not @is_over()

  @round += 1
  @next = @opener
  @least_raise = @ante
  for edit player in @players { player.has_acted = false }
}
