import server/scenarios
import ./betting { Betting }
import ./fixtures { bet_to_the_end, view_after }
import ./flash { Flash }
import ./hints { Hint }
import ./outcomes { drawn_turns, endings, played, settled }
import ./pot { Chips }
import ./transcripts { doubts, moves_in, standings, transcript, with_game }
import ./valley { Point, seats }

fn Rival.decisions(self, view: View, doubt: Doubt? = none) -> List<Action> {
  var whims = random.new(1)
  List.filled_by(200, _ => @decide(view, doubt, edit whims))
}

test "each rival has their own name" {
  seat = each(1..seats)
  expect Rival.at(seat) == Rival.from_name(cast.names[seat].lower_ascii())
}

test "a sure winner never drops out, and a sure loser never calls a bet" {
  rival = each(Rival.all)
  bets = [Action.raise(each(2, 98)), :drop, :drop, :drop]
  doubt: Doubt? = each(none, Doubt { seat: 1, limit: 98 })
  expect not rival.decisions(view_after(1, bets), doubt).has(:drop)
  expect not rival.decisions(view_after(20, bets), doubt).has(:call)
}

test "everyone sometimes bluffs with a sure loser, Cal most and Ivo least" {
  hopeless = view_after(20, [:call, :call, :call, :call])
  bluffs = Rival.all.map(rival => rival.decisions(hopeless).count(action => action is :raise(_)))
  expect bluffs.all(times => 0 < times < 100)
  expect bluffs.max() == bluffs[Int(Rival.cal)] and bluffs.min() == bluffs[Int(Rival.ivo)]
}

test "nobody drops out when it's free to stay" {
  expect not each(Rival.all).decisions(view_after(20, [:call, :call, :call, :call])).has(:drop)
}

// Ivo owes 34. Rosa may be nearer, but he's sure to beat you, and so to win a side pot of 62.
test "nobody drops out of a side pot that's sure to pay for the call" {
  var betting = Betting([98, 113, 0, 222, 67], ante: 4, opener: 1)
  for action in [Action.raise(11), :call, :call, :raise(49), :drop, :call, :raise(3), :raise(31)] {
    betting.act(action)
  }

  expect not each(Rival.all).decisions(View { seat: 3, count: 4, hints: [], betting }).has(:drop)
}

// Cal owes 6. Even if Rosa was scared off, he'd lose that to Ivo, who's all in and surely nearer.
test "nobody bluffs for a pot that an all-in lookout is sure to win" {
  var betting = Betting([194, 0, 88, 12, 206], ante: 6, opener: 3)
  for _ in 0..4 { betting.act(:call) }
  betting.next_round()
  for action in [Action.raise(6), :call, :drop] { betting.act(action) }
  hint = Hint { question: :north_of, landmark: :quarry, answer: true }
  view = View { seat: 2, count: 14, hints: [hint], betting }
  expect each(Rival.all).decisions(view).all(action => action is :drop)
}

// Rosa owes 10, and Ada is all in and surely nearer. At best Rosa ties with Cal for side pots of
// 21, and the odd chip would be his.
test "half of an odd chip is no gain" {
  var betting = Betting([0, 2, 100, 3, 100], ante: 2, opener: 2)
  for _ in 0..2 {
    for _ in 0..3 { betting.act(:call) }
    betting.next_round()
  }

  for action in [Action.raise(10), :call] { betting.act(action) }
  hints: List<Hint> = [
    Hint { question: :west_of, landmark: :mill, answer: true },
    Hint { question: :north_of, landmark: :kirk, answer: false },
  ]
  view = View { seat: 4, count: 19, hints, betting }
  expect is_sure(view, :call, [:call], chips => chips <= 0)
  expect not is_sure(view, :call, [:call], chips => chips == 0)
  expect not Rival.rosa.decisions(view, Doubt { seat: 2, limit: 10 }).has(:call)
}

test "Rosa doesn't call 6 for a side pot of 6" with scenarios {
  typed = "drop / drop / drop / bet 2, bet 2, drop / bet 2, bet 2, bet 2, drop / drop / "
    + "bet 4, bet 4, bet 4 / drop / bet 4, bet 4, drop / bet 4, drop / bet 6, drop / call / "
    + "bet 6, call, bet 6, bet 6 / drop / bet 6"
  with_game(() => {
    text = transcript("--seed 12062", typed)
    expect doubts(text) == [none, none, none, none, 4, 4, 4, 8, 8, 8, 8, 12, 12, 12, 12]
    expect moves_in(15, text)
      .ends_with("You bet 6. Ada calls 3, all in! Cal drops out. Ivo drops out. Rosa drops out.")
    expect standings(text) == "Cal 201, You 142, Ivo 74, Rosa 47, Ada 36"
  })
}

fn callers_for_50(least: F64, expected: F64, most: F64, is_doubtful: Bool = false) -> List<Rival> {
  payout = Payout { least, expected, most }
  Rival.all.filter(rival => rival.is_worth_calling(50.0, payout, is_doubtful))
}

test "caution decides a close call, but not one that's sure to gain or to lose" {
  expect callers_for_50(0.0, 55.0, 100.0) == [:ada, :cal, :rosa]
  expect callers_for_50(0.0, 35.0, 100.0) == [:rosa]
  expect callers_for_50(51.0, 51.0, 51.0) == Rival.all
  expect callers_for_50(49.0, 49.0, 49.0).is_empty()
}

test "a call needs a chip to gain, unless it's sure to break even" {
  is_doubtful = each(false, true)
  expect callers_for_50(49.0, 49.9, 50.0, is_doubtful).is_empty()
  expect callers_for_50(49.0, 49.9, 51.0, is_doubtful).has(:rosa)
  expect callers_for_50(50.0, 50.0, 50.0, is_doubtful) == Rival.all
}

test "a doubted bet needs just half of the usual return, unless it's a sure loss" {
  (rival, needed) =
    each((Rival.ada, 25.0), (Rival.cal, 22.5), (Rival.ivo, 30.0), (Rival.rosa, 15.0))
  expect callers_for_50(0.0, needed, 100.0, is_doubtful: true).has(rival)
  expect not callers_for_50(0.0, needed - 0.01, 100.0, is_doubtful: true).has(rival)
  expect callers_for_50(49.0, 49.0, 49.0, is_doubtful: true).is_empty()
}

// How many more chips the real pot would leave a lookout than they have in hand now.
fn profit(view: View, ending: Betting, strike: Point) -> Int {
  view.betting.players[view.seat].stake + pot.net_gain(settled(ending, strike), view.seat)
}

// Returns whether the profit of an action passes a test, wherever the strike was on the lookout's
// ring, and whichever of the replies the others give.
fn is_sure(view: View, action: Action, replies: [Action], passes: fn(Int) -> Bool) -> Bool {
  ends = endings(played(view.betting, action), replies)
  view.ring().all(strike => ends.all(ending => passes(profit(view, ending, strike))))
}

fn turns_facing_a_bet(seed: Int) -> List<View> {
  drawn_turns(seed).filter(turn => turn.move.owed > 0).map(turn => turn.view)
}

test "whatever the stacks, nobody passes up a sure profit or plays for a sure loss" {
  set_time_limit(120s)
  is_doubting = each(false, true)
  var whims = random.new(1), profits = 0, losses = 0, idle_bluffs = 0
  for seed in 0..1000 {
    for view in turns_facing_a_bet(seed) {
      (seat, size) = view.betting.latest_raise() else panic("nobody has bet")
      doubt: Doubt? = if is_doubting { Doubt { seat, limit: size } } else { none }
      if is_sure(view, :call, [:call, :drop], chips => chips > 0) {
        expect Rival.all.all(rival => rival.decide(view, doubt, edit whims) is not :drop)
        profits += 1
      }

      if is_sure(view, :call, [:call, :drop], chips => chips < 0) {
        expect Rival.all.all(rival => rival.decide(view, doubt, edit whims) is not :call)
        losses += 1
      }

      // A raise has to have some hope of paying if it scares off everyone who can drop out.
      if view.betting.raise_limits(view.seat) is some((least, _))
          and is_sure(view, :raise(least), [:drop], chips => chips < 0) {
        for _ in 0..20 {
          expect Rival.cal.decide(view, doubt, edit whims) is not :raise(_)
        }

        idle_bluffs += 1
      }
    }
  }

  expect profits > 100 and losses > 100 and idle_bluffs > 20
}

// Small stacks make side pots that are just the price of a call.
test "a call that could break even is made if that's its worst, and not if that's its best" {
  set_time_limit(120s)
  var whims = random.new(1), even_at_worst = 0, even_at_best = 0
  for seed in 0..5000 {
    for turn in drawn_turns(seed, deep_stack: 10) {
      if turn.move.owed == 0 { continue }
      view = turn.view

      // Nobody is left to answer, so the real pot says just what the call brings back.
      ending = played(view.betting, :call)
      if ending.turn() is not none { continue }
      profits = view.ring().map(strike => profit(view, ending, strike))
      if profits.min() != 0 and profits.max() != 0 { continue }

      (seat, size) = view.betting.latest_raise() else panic("nobody has bet")
      either: List<Doubt?> = [none, Doubt { seat, limit: size }]
      actions =
        either.flat_map(doubt => Rival.all.map(rival => rival.decide(view, doubt, edit whims)))
      if profits.min() == 0 {
        expect not actions.has(:drop)
        even_at_worst += 1
      } else {
        expect not actions.has(:call)
        even_at_best += 1
      }
    }
  }

  expect even_at_worst > 10 and even_at_best > 10
}

// A rival's move, and the next of their whims after it.
fn Rival.outcome(self, view: View, doubt: Doubt?, seed: Int) -> (Action, F64) {
  var whims = random.new(seed)
  action = @decide(view, doubt, edit whims)
  (action, whims.float())
}

test "doubt only turns dropping out into a call, and only against a latest bet within its limit" {
  set_time_limit(120s)
  var changes = Map<Rival, Int>()
  for seed in 0..200 {
    rival = Rival.all[seed % Rival.all.size]
    for view in turns_facing_a_bet(seed) {
      latest = view.betting.moves.last_where(move => move.action is :raise(_)) else panic("no bet")
      :raise(size) = latest.action else panic("no bet")
      (usual, usual_whim) = rival.outcome(view, none, seed)
      for seat in 0..seats {
        for limit in [size - 1, size] {
          (action, whim) = rival.outcome(view, Doubt { seat, limit }, seed)
          expect whim == usual_whim
          if action == usual { continue }
          expect usual is :drop and action is :call and latest.seat == seat and size <= limit
          changes.increment(rival)
        }
      }
    }
  }

  expect changes.size == Rival.all.size and changes.all((_, times) => times > 5)
}

// Ways to play without looking at the map.
type Habit = always_calls | always_bets_the_pot | always_goes_all_in | trusts_a_low_count

fn Habit.decide(self, view: View) -> Action {
  if self is :trusts_a_low_count and view.count > 8 {
    return if view.betting.owed(0) > 0 { :drop } else { :call }
  }

  (least, most) = view.betting.raise_limits(0) else return :call
  match self {
    :always_calls => :call
    :always_bets_the_pot | :trusts_a_low_count => :raise(view.betting.pot().clamp(least, most))
    :always_goes_all_in => :raise(most)
  }
}

// Plays one flash with the habit in seat 0, and returns what it gained.
fn gain(habit: Habit, chips: [Chips; seats], seed: u32) -> Int {
  var weather = random.stream(seed, 0), whims = random.stream(seed, 1)
  var flash = Flash(Betting(chips, 2, opener: Int(seed) % seats), edit weather)
  bet_to_the_end(edit flash, view => {
    if view.seat == 0 { return habit.decide(view) }
    Rival.all[view.seat - 1].decide(view, none, edit whims)
  })

  flash.showdown().chips[0] - chips[0]
}

test "the rivals beat anyone who ignores the map" {
  habit = each(Habit.all)
  var total = 0
  for seed in 0..400 { total += gain(habit, [100; seats], u32(seed)) }
  expect total < 0
}

type Stack = Int where 0 <= it <= 100

test "a rival's action is never refused" (habit: Habit, stacks: [Stack; seats], seed: u32) {
  var chips: [Chips; seats] = [0; seats]
  for seat, stack in stacks { chips[seat] = stack }
  expect gain(habit, chips, seed) >= -chips[0]
}
