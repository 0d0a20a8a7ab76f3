import server/scenarios
import ./betting { Action, Betting }
import ./fixtures { view_after }
import ./transcripts { answers, side_pot_game, with_game }

test "a strike overhead is a sure win and one across the valley a sure loss, whatever is bet" {
  action = each(Action.call, :raise(98))
  expect weigh(view_after(1, [action])).chance == 1.0
  expect weigh(view_after(20, [action])).chance == 0.0
}

test "before any bets, the chance is the share of the ring where the lookout is nearest" {
  view = view_after(each(4, 8, 12), [])
  ring = view.ring()
  var won = 0.0
  for place in ring {
    winners = valley.nearest(valley.everyone, place)
    if winners.has(0) { won += 1.0 / F64(winners.size) }
  }

  expect 0.0 < won < F64(ring.size)
  expect weigh(view).chance == won / F64(ring.size)
}

test "a rival's bet lowers the chance, and checks raise it" {
  unread = weigh(view_after(9, [])).chance
  expect weigh(view_after(9, [:raise(10)])).chance < unread
  expect weigh(view_after(9, [:call, :call, :call, :call])).chance > unread
}

test "the chances add up to 1, and the lookout's own is the one that a rival would bet on" {
  view =
    view_after(each(1, 5, 9, 20), [each(Action.call, :raise(10), :drop), each(Action.call, :drop)])
  shares = chances(view)
  expect shares[0] == weigh(view).chance
  var total = 0.0
  for seat, share in shares {
    expect view.betting.players[seat].is_in or share == 0.0
    total += share
  }

  expect (total - 1.0).abs() < 1e-9
}

test "a hint that points toward the lookout's hill helps, and one that points away hurts" {
  plain = view_after(9, [])
  south = View { ..plain, hints: [Hint { question: :north_of, landmark: :ford, answer: false }] }
  north = View { ..plain, hints: [Hint { question: :north_of, landmark: :ford, answer: true }] }
  expect weigh(south).chance > 2.0 * weigh(plain).chance
  expect weigh(south).appearance > 2.0 * weigh(plain).appearance
  expect weigh(north).chance == 0.0
}

test "a payout counts each side pot, and leaves out what the lookout can't match" {
  var betting = Betting([40, 10, 100, 100, 100], ante: 2, opener: 1)
  for action in [Action.raise(8), :raise(50), :drop, :drop] { betting.act(action) }

  // The main pot is 34. Seat 0 and Cal also have a side pot of 60, and the rest of Cal's goes back.
  weighed = weigh(View { seat: 0, count: 9, hints: [], betting })
  expect (weighed.call.least, weighed.call.most) == (0.0, 94.0)
  expect (weighed.scared_off.least, weighed.scared_off.most) == (60.0, 94.0)
  expect 94.0 * weighed.chance < weighed.call.expected < weighed.scared_off.expected < 94.0
}

test "the longest war of raises still leaves a chance that makes sense" {
  var betting = Betting([250, 250, 0, 0, 0], ante: 2, opener: 0)
  while betting.turn() is some(seat) and betting.raise_limits(seat) is some((least, _)) {
    betting.act(:raise(least))
  }

  expect betting.moves.size == 124
  expect 0.0 < weigh(View { seat: 0, count: 9, hints: [], betting }).chance < 1.0
}

// What `odds` tells the player

test "odds weighs the bets, and prices a call if there is one" with scenarios {
  with_game(() => {
    shown = answers("odds", "--seed 7 --flashes 3", "odds, call, ODDS, quit")
    expect shown[0] == """
            by map  by bets
      You      11%       1%
      Ada      25%       3%
      Cal      17%      10%
      Ivo      21%      68%
      Rosa     27%      17%
      Calling 6 brings back 0.4 on average.
      """
    expect shown[1] == """
            by map  by bets
      You      <1%      <1%
      Ivo      91%      77%
      Rosa      8%      23%
      """
  })
}

test "odds counts a side pot that the likely winner can't reach" with scenarios {
  with_game(() => {
    expect answers("odds", "--seed 56", side_pot_game)[0] == """
           by map  by bets
      You     57%      11%
      Ada     43%      89%
      Cal      0%       0%
      Calling 87 brings back 70.8 on average.
      """
  })
}
