// Storms in which the player is doubted, or nearly is.
import server/scenarios
import ./transcripts { doubts, moves_in, standings, transcript, with_game }

const one_bet_a_flash = "bet 2, drop / bet 2, drop / bet 2, drop"
const two_bets = "bet 2, bet 2, drop / "

// When the rivals doubt you

test "one bluff brings no doubt" with scenarios {
  with_game(() => {
    text = transcript("--seed 470 --flashes 3", one_bet_a_flash)
    expect doubts(text) == [none, none, none] and text.count("You were bluffing.") == 1
    expect moves_in(3, text)
      == "Ivo checks. Rosa checks. You bet 2. Ada drops out. Cal drops out. Ivo drops out. "
        + "Rosa calls 2. Rosa bets 8. You drop out."
    expect standings(text) == "Rosa 130, Ada 94, Cal 94, Ivo 94, You 88"
  })
}

test "after a bluff in each of two flashes, Ada calls your bet but not Cal's" with scenarios {
  with_game(() => {
    text = transcript("--seed 574 --flashes 3", one_bet_a_flash)
    expect doubts(text) == [none, none, 4]
    expect text.contains("""
      === Flash 3 of 3, ante 2 ===
      Pot 10. Chips: You 90, Ada 94, Cal 94, Ivo 94, Rosa 118.
      Your rivals doubt your bets of up to 4 chips.
      Lightning! You count 17 seconds, and then comes a far-off grumble.
      """)
    moves = moves_in(3, text)
    expect moves.contains("You bet 2. Ada calls 2. Cal calls 2. Ivo drops out. Rosa drops out.")
    expect moves.ends_with("Cal bets 42. Ada drops out.")
    expect standings(text) == "Cal 119, Rosa 118, Ivo 94, You 88, Ada 81"
  })
}

test "two bluffs in one flash count as two, and a review doesn't mention doubt" with scenarios {
  with_game(() => {
    text = transcript("--seed 53 --flashes 2", two_bets + "bet 2, drop")
    expect doubts(text) == [none, 4] and text.contains("--- Flash 2 in review ---")
    expect moves_in(2, text).contains("You bet 2. Ada calls 2.")
    expect standings(text) == "Cal 110, Rosa 110, Ivo 96, Ada 94, You 90"
  })
}

test "honest bets wear doubt off, once the bluffs are just a third" with scenarios {
  with_game(() => {
    typed = "drop / " + "bet 2, bet 2, bet 2 / ".repeat(2) + "bet 2, drop"
    text = transcript("--seed 266 --flashes 4", typed)
    expect doubts(text) == [none, none, 4, none]
    moves = moves_in(3, text)
    expect moves.cut_text("You bet 2. ").1?.starts_with("Ada calls 2.") == true
    expect moves.count("Ada calls") == 1 and moves.count("Rosa calls 2.") == 3
    expect moves_in(4, text).contains("You bet 2. Ada drops out.")
    expect text.contains("\nYou      7       2      1        1\n")
    expect standings(text) == "Rosa 114, Cal 112, You 102, Ivo 92, Ada 80"
  })
}

test "doubt comes back with a limit from the bluffs before it wore off" with scenarios {
  typed = "bet 5, bet 2, bet 2 / bet 2, bet 2, bet 2 / drop / bet 2, drop / drop"
  with_game(() => {
    text = transcript("--seed 2930 --flashes 5", typed)
    expect doubts(text) == [none, 10, none, none, 10]
    expect text.contains("\nYou      7       3      2        2\n")
    expect standings(text) == "Rosa 158, You 123, Cal 95, Ivo 84, Ada 40"
  })
}

// Which of your bets they doubt

test "a bet that's just at the limit is doubted, and one of a chip more isn't" with scenarios {
  with_game(() => {
    at_limit = transcript("--seed 1791 --flashes 2", two_bets + "bet 4, drop")
    expect doubts(at_limit) == [none, 4]
    expect moves_in(2, at_limit).contains("You bet 4. Ada calls 4.")
    expect standings(at_limit) == "Ada 131, Cal 110, Ivo 96, You 88, Rosa 75"

    over = transcript("--seed 1791 --flashes 2", two_bets + "bet 5, drop")
    expect moves_in(2, over).contains("You bet 5. Ada drops out.")
    expect moves_in(2, over).contains("Rosa calls 5.")
    expect standings(over) == "Rosa 111, Cal 110, Ada 96, Ivo 96, You 87"
  })
}

test "a raise that's over the limit needs the usual return" with scenarios {
  with_game(() => {
    text = transcript("--seed 2175 --flashes 2", two_bets + "raise 9, drop")
    expect doubts(text) == [none, 4]
    expect moves_in(2, text)
      == "Cal bets 9. Ivo drops out. Rosa drops out. You raise by 9. Ada drops out. "
        + "Cal raises by 47. You drop out."
    expect standings(text) == "Cal 124, Rosa 110, Ada 96, Ivo 96, You 74"
  })
}

test "two bluffs of 2 chips don't get a raise of 84 called" with scenarios {
  with_game(() => {
    text = transcript("--seed 999 --flashes 3", "bet 2, bet 2, call / drop / all in")
    expect doubts(text) == [none, 4, 4]
    expect standings(text) == "Cal 118, You 106, Ada 94, Ivo 94, Rosa 88"
    replies = moves_in(3, text).cut_text("You raise by 84, all in! ").1 else panic("no raise")
    expect replies.contains("Rosa drops out.")
  })
}

// It's the raise that has to be within the limit, and not Ada's price.
test "your raise is doubted, but not the bet before it or the raise after it" with scenarios {
  with_game(() => {
    text = transcript("--seed 2175 --flashes 2", "bet 2, bet 5, drop / raise 9, drop")
    expect doubts(text) == [none, 10]
    expect moves_in(2, text)
      == "Cal bets 9. Ivo drops out. Rosa drops out. You raise by 9. Ada calls 18. "
        + "Cal raises by 65. You drop out. Ada drops out."
  })
}

test "once a rival has raised over your bet, the others need their usual return" with scenarios {
  with_game(() => {
    text = transcript("--seed 1642 --flashes 2", two_bets + "bet 2, drop")
    expect doubts(text) == [none, 4]
    expect moves_in(2, text)
      == "Cal checks. Ivo checks. Rosa checks. You bet 2. Ada drops out. Cal raises by 12. "
        + "Ivo drops out. Rosa drops out. You drop out."
    expect standings(text) == "Rosa 110, Cal 108, Ada 96, Ivo 96, You 90"
  })
}

// What the player is told

test "the help explains doubt and its limit" with scenarios {
  with_game(() => {
    text = transcript("--seed 7", "help")
    expect text.count("they doubt you") == 2 and text.count("twice your largest bluff") == 2
  })
}
