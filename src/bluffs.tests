import server/scenarios
import ./outcomes { could_cost_more_than_a_call, drawn_turns }
import ./transcripts { doubts, next_flash_question, rows_of, side_pot_game, transcript, with_game }
import ./valley { seats }

// The lines that begin with these words, in a flash's review.
fn reviewed(words: Str, number: Int, text: Str) -> List<Text> {
  rest = text.cut_text("--- Flash {number} in review ---\n").1 else panic("no review")
  lines = rest.cut_text("\n\n").0.lines().map(line => copy line.trim())
  lines.filter(line => line.starts_with(words))
}

// The table is the block of lines before the farewell.
fn closing_tells(text: Str) -> Text { rows_of(text.split_text("\n\n").list().last_items(2)[0]) }

// Which bets are bluffs

test "an even share is judged after rounding" {
  expect is_under_even_share(0.194, 5) and not is_under_even_share(0.196, 5)
  expect is_under_even_share(0.334, 3) and not is_under_even_share(0.336, 3)
  expect is_under_even_share(0.494, 2) and not is_under_even_share(0.496, 2)
}

test "an even share goes by the number that's printed, halves included" {
  lookouts = each(2..=seats)
  for step in 0..=2000 {
    share = F64(step) / 2000.0
    printed = percent.text(share).trim_chars(ascii_set("<>%")).to_int() else panic("no number")
    expect is_under_even_share(share, lookouts) == (printed * lookouts < 100)
  }
}

test "whatever the stacks, a weak bet is a bluff just when the real pot could take some of it" {
  set_time_limit(120s)
  var bluffs = 0, safe_bets = 0
  for seed in 0..2000 {
    for turn in drawn_turns(seed) {
      is_weak_bet = turn.move.action is :raise(_)
        and is_under_even_share(chance(turn), turn.view.betting.still_in().size)
      is_at_risk = is_weak_bet and could_cost_more_than_a_call(turn)
      expect is_bluff(turn) == is_at_risk
      if is_at_risk { bluffs += 1 } else if is_weak_bet { safe_bets += 1 }
    }
  }

  expect bluffs > 1000 and safe_bets > 50
}

test "a bet that's sure to win its side pot isn't a bluff" with scenarios {
  typed = "drop / drop / bet 2, call, bet 2 / bet 2, bet 2, bet 2 / bet 2, bet 2, bet 2 / drop / "
    + "bet 4, bet 4, bet 4 / bet 4, bet 4, bet 4"
  with_game(() => {
    text = transcript("--seed 127 --flashes 8", typed)
    expect doubts(text)[7] == 8
    [first, second, third] = reviewed("You bet", 8, text) else panic("not three bets")
    expect first.ends_with("a bluff)") and second.ends_with("a bluff)")
    expect third == "You bet 4. (11 s, 0%)"
    expect closing_tells(text).starts_with("You 14 6 4 3, ")
  })
}

test "a rival who's sure to win the side pot isn't named for a bluff" with scenarios {
  with_game(() => {
    text = transcript("--seed 11282 --flashes 2", "call, call, call / call")
    expect reviewed("Ada bets 21", 2, text) == ["Ada bets 21. (15 s, 0%)"]
    second = text.cut_text("=== Flash 2").1 else panic("no second flash")
    expect second.contains("Cal was bluffing.") and not second.contains("Ada was bluffing.")
    expect closing_tells(text).contains(", Ada 1 0 2 1, ")
  })
}

test "a raise that nobody can match isn't a bluff, and brings no doubt" with scenarios {
  typed = "call, call, bet 19 / raise 14, raise 60, review / drop"
  with_game(() => {
    text = transcript("--seed 11316 --flashes 3", typed)
    expect reviewed("You raise", 2, text)
      == ["You raise by 14. (12 s, <1%, a bluff)", "You raise by 60. (12 s, 0%)"]
    expect doubts(text) == [none, none, none]
    expect closing_tells(text).starts_with("You 3 1 5 0, ")
  })
}

test "a raise that can be partly matched is a bluff, and counts at its full size" with scenarios {
  typed = "call, call, call / raise 10, raise 41"
  with_game(() => {
    text = transcript("--seed 626 --flashes 2", typed)
    expect reviewed("You raise by 41", 2, text) == ["You raise by 41. (11 s, 10%, a bluff)"]
    expect doubts(transcript("--seed 626 --flashes 3", "{typed} /")) == [none, none, 82]
  })
}

// Naming the bluffers

test "a showdown only names those who bluffed in that flash" with scenarios {
  with_game(() => {
    (first, second) = transcript("--seed 56", side_pot_game).cut_text("=== Flash 2")
    expect not first.contains("bluffing")
    expect second?.count("bluffing") == 1
      and second?.contains("\nCal was bluffing.\n\n{next_flash_question}") == true
  })
}

test "a showdown ends with the bluffers in seat order" with scenarios {
  with_game(() => {
    expect transcript("--seed 7 --flashes 3", "raise 30, quit").contains("""
      Ivo heard it first, but dropped out!
      You were bluffing.
      Rosa was bluffing.

      You head down the hill
      """)
  })
}
