// A plain model of doubt, which goes by the printed reviews and has the rules in its own words.
import random { Rng }
import ./betting { Action }
import ./cast { you }
import ./doubt { Doubt }
import ./odds
import ./outcomes { drawn_turns }
import ./play { Played, Storm }
import ./rivals { Rival }
import ./transcripts { printed_size }
import ./view { View }

// The move that a rival would have made without doubt, unless half of their usual return now
// makes a call of the player's bet worth it. Only a bet of up to `limit` chips is doubted, and
// however doubted it is, a risky call needs a whole chip to gain.
fn modeled_move(view: View, limit: Int, edit whims: Rng) -> Action {
  rival = Rival.at(view.seat) else panic("it's the player's turn")
  usual = rival.decide(view, none, edit whims)
  var is_doubted = false
  for move in view.betting.moves {
    if move.action is :raise(size) { is_doubted = move.seat == you and size <= limit }
  }

  if usual is not :drop or not is_doubted { return usual }
  (price, payout) = (F64(view.betting.owed(view.seat)), odds.weigh(view).call)
  whole_chips_gained_at_best = (payout.most - price).floor()
  needed = [0.5, 0.45, 0.6, 0.3][view.seat - 1]
  if whole_chips_gained_at_best > 0.0 and payout.expected >= needed * price { :call } else { :drop }
}

test "doubt follows the bluffs in the reviews so far, and the rivals move as a model of it does" {
  set_time_limit(120s)

  // The player always bets 6, or picks sizes that fall under, on and just over the limits.
  sizes: List<Int> = each([6], [2, 3, 4, 5, 6, 7, 8, 9, 12, 13])
  var starts = 0, ends = 0, returns = 0
  for seed in 0..60 {
    var storm = Storm(15, u64(seed)), rng = random.new(seed)
    var bets = 0, bluffs = 0, largest_bluff = 0, history: List<Bool> = [false]
    loop {
      is_doubted = bluffs >= 2 and F64(bluffs) / F64(bets) > 1.0 / 3.0
      history.push(is_doubted)
      limit = if is_doubted { 2 * largest_bluff } else { 0 }

      // While they're doubted, the player mostly bets on a low count, so that it can wear off.
      game = storm.game()
      is_betting = not is_doubted or game.flash.view(you).count <= 5 or game.number % 5 == 0
      three_bets = List.filled_by(3, _ => "bet {sizes[rng.below(sizes.size)]}, ").join("")
      typed = if is_betting { "{three_bets}drop, " } else { "check, drop, " }
      var whims = storm.whims()
      Played { flash, printed } = storm.play_flash(typed.repeat(30))
      expect printed.count("doubt") == if is_doubted { 1 } else { 0 }
      expect printed.contains("\nYour rivals doubt your bets of up to {limit} chips.\n")
        == is_doubted
      for turn in flash.turns() {
        if turn.move.seat == you { continue }
        expect turn.move.action == modeled_move(turn.view, limit, edit whims[turn.move.seat])
      }

      report = storm.answer("review")
      own = report.lines().filter(line => line.starts_with("  You "))
      bets += own.count(line => line.contains(" bet ") or line.contains(" raise "))
      for line in own {
        if not line.ends_with("a bluff)") { continue }
        bluffs += 1
        largest_bluff = max(largest_bluff, printed_size(line))
      }

      if storm.game().ending(you) is not none { break }
      storm.next_flash()
    }

    history.dedup()
    if history.size > 1 { starts += 1 }
    if history.size > 2 { ends += 1 }
    if history.size > 3 { returns += 1 }
  }

  expect starts > 20 and ends > 5 and returns > 0
}

// Whole storms seldom have a side pot that's just the price of a call, but small stacks do.
test "the rivals move as the model does where a call could at best break even" {
  set_time_limit(120s)
  var even_at_best = 0
  for seed in 0..5000 {
    for turn in drawn_turns(seed, deep_stack: 10) {
      view = turn.view
      (bettor, _) = view.betting.latest_raise() else continue
      if bettor != you or turn.move.owed == 0 { continue }
      rival = Rival.at(view.seat) else panic("it's the player's turn")
      var whims = random.new(seed), same_whims = random.new(seed)
      action = rival.decide(view, Doubt { seat: you, limit: 10 }, edit whims)
      expect action == modeled_move(view, 10, edit same_whims)
      if action is :drop and odds.weigh(view).call.most == F64(turn.move.owed) { even_at_best += 1 }
    }
  }

  expect even_at_best > 0
}
