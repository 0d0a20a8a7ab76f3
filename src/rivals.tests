import ./betting { Betting }
import ./flash { Flash }
import ./hints { Hint }
import ./pot { Chips }
import ./valley { Count, Seat, seats }

// The view of seat 0, which is last to act.
fn view_after(count: Count, actions: [Action]) -> View {
  var betting = Betting([100; seats], ante: 2, opener: 1)
  for action in actions { betting.act(action) }
  View { seat: 0, count, hints: [], betting }
}

fn Rival.decisions(self, view: View) -> List<Action> {
  var whims = random.new(1)
  List.filled_by(200, _ => @decide(view, edit whims))
}

test "a sure winner never drops out, and a sure loser never calls a bet" {
  rival = each(Rival.all)
  bets = [Action.raise(each(2, 98)), :drop, :drop, :drop]
  expect not rival.decisions(view_after(1, bets)).has(:drop)
  expect not rival.decisions(view_after(20, bets)).has(:call)
}

test "everyone sometimes bluffs with a sure loser, Cal most and Ivo least" {
  hopeless = view_after(20, [:call, :call, :call, :call])
  bluffs = Rival.all.map(rival => rival.decisions(hopeless).count(action => action is :raise(_)))
  expect bluffs.all(times => 0 < times < 100)
  expect bluffs.max() == bluffs[Int(Rival.cal)] and bluffs.min() == bluffs[Int(Rival.ivo)]
}

test "nobody drops out when it's free to stay" {
  expect not each(Rival.all).decisions(view_after(20, [:call, :call, :call, :call])).has(:drop)
}

// Ivo owes 34. Rosa may be nearer, but he's sure to beat you, and so to win a side pot of 62.
test "nobody drops out of a side pot that's sure to pay for the call" {
  var betting = Betting([98, 113, 0, 222, 67], ante: 4, opener: 1)
  for action in [Action.raise(11), :call, :call, :raise(49), :drop, :call, :raise(3), :raise(31)] {
    betting.act(action)
  }

  expect not each(Rival.all).decisions(View { seat: 3, count: 4, hints: [], betting }).has(:drop)
}

// Cal owes 6. Even if Rosa was scared off, he'd lose that to Ivo, who's all in and surely nearer.
test "nobody bluffs for a pot that an all-in lookout is sure to win" {
  var betting = Betting([194, 0, 88, 12, 206], ante: 6, opener: 3)
  for _ in 0..4 { betting.act(:call) }
  betting.next_round()
  for action in [Action.raise(6), :call, :drop] { betting.act(action) }
  hint = Hint { question: :north_of, landmark: :quarry, answer: true }
  view = View { seat: 2, count: 14, hints: [hint], betting }
  expect each(Rival.all).decisions(view).all(action => action is :drop)
}

// Ways to play without looking at the map.
type Habit = always_calls | always_bets_the_pot | always_goes_all_in | trusts_a_low_count

fn Habit.decide(self, view: View) -> Action {
  if self is :trusts_a_low_count and view.count > 8 {
    return if view.betting.owed(0) > 0 { :drop } else { :call }
  }

  (least, most) = view.betting.raise_limits(0) else return :call
  match self {
    :always_calls => :call
    :always_bets_the_pot | :trusts_a_low_count => :raise(view.betting.pot().clamp(least, most))
    :always_goes_all_in => :raise(most)
  }
}

// Plays one flash with the habit in seat 0, and returns what it gained.
fn gain(habit: Habit, chips: [Chips; seats], seed: u32) -> Int {
  var weather = random.stream(seed, 0), whims = random.stream(seed, 1)
  var flash = Flash(Betting(chips, 2, opener: Int(seed) % seats), edit weather)
  while not flash.betting.is_over() {
    seat = flash.betting.turn() else {
      _ = flash.next_round()
      continue
    }

    view = flash.view(seat)
    flash.act(
      if seat == 0 { habit.decide(view) } else { Rival.all[seat - 1].decide(view, edit whims) }
    )
  }

  flash.showdown().chips[0] - chips[0]
}

test "the rivals beat anyone who ignores the map" {
  habit = each(Habit.all)
  var total = 0
  for seed in 0..400 { total += gain(habit, [100; seats], u32(seed)) }
  expect total < 0
}

type Stack = Int where 0 <= it <= 100

test "a rival's action is never refused" (habit: Habit, stacks: [Stack; seats], seed: u32) {
  var chips: [Chips; seats] = [0; seats]
  for seat, stack in stacks { chips[seat] = stack }
  expect gain(habit, chips, seed) >= -chips[0]
}
