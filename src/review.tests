import ./fixtures { finished_flash }
import ./outcomes { could_cost_more_than_a_call, drawn_turns }
import ./valley { seats }

test "a flash that the antes settle has its hints and no moves" {
  report = Review(1, finished_flash([2, 0, 0, 0, 2], [])).report()
  expect report.lines().map(line => line.first_bytes(7)) == ["--- Fla", "Hint 1:", "Hint 2:"]
}

test "the tells have everyone's row, and leave out a drop with nothing to call" {
  flash = finished_flash([100, 100, 0, 100, 100], [:drop, :raise(10), :drop, :raise(10), :drop])
  review = Review(1, flash)
  expect tells_table([review, review]) == """
          bets  bluffs  faced  dropped
    You      0       0      0        0
    Ada      2       0      2        2
    Cal      0       0      0        0
    Ivo      0       0      2        2
    Rosa     2       0      2        0
    """
}

test "an even share is judged after rounding" {
  expect is_under_even_share(0.194, 5) and not is_under_even_share(0.196, 5)
  expect is_under_even_share(0.334, 3) and not is_under_even_share(0.336, 3)
  expect is_under_even_share(0.494, 2) and not is_under_even_share(0.496, 2)
}

test "an even share goes by the number that's printed, halves included" {
  lookouts = each(2..=seats)
  for step in 0..=2000 {
    share = F64(step) / 2000.0
    printed = chart.percent(share).trim_chars(ascii_set("<>%")).to_int() else panic("no number")
    expect is_under_even_share(share, lookouts) == (printed * lookouts < 100)
  }
}

test "whatever the stacks, a weak bet is a bluff just when the real pot could take some of it" {
  set_time_limit(120s)
  var bluffs = 0, safe_bets = 0
  for seed in 0..2000 {
    for turn in drawn_turns(seed) {
      is_weak_bet = turn.move.action is :raise(_)
        and is_under_even_share(chance(turn), turn.view.betting.still_in().size)
      is_at_risk = is_weak_bet and could_cost_more_than_a_call(turn)
      expect is_bluff(turn) == is_at_risk
      if is_at_risk { bluffs += 1 } else if is_weak_bet { safe_bets += 1 }
    }
  }

  expect bluffs > 1000 and safe_bets > 50
}
