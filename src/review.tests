import server/scenarios
import ./fixtures { finished_flash }
import ./transcripts {
  answers, final_chips, nothing_dealt, replay_options, rows_of, side_pot_game, standings,
  transcript, with_game,
}

const not_reviewed = "Only a finished flash can be reviewed."

test "a flash that the antes settle has its hints and no moves" {
  report = Review(1, finished_flash([2, 0, 0, 0, 2], [])).report()
  expect report.lines().map(line => line.first_bytes(7)) == ["--- Fla", "Hint 1:", "Hint 2:"]
}

test "a review between flashes gives each move's count, chance and bluff" with scenarios {
  with_game(() => {
    expect answers("review", "--seed 56", side_pot_game)[0] == """
      --- Flash 2 in review ---
        Cal bets 9. (8 s, 31%)
        Ivo drops out. (8 s, 4%)
        Rosa drops out. (7 s, 19%)
        You call 9. (6 s, 37%)
        Ada raises by 24. (2 s, 100%)
        Cal raises by 63, all in! (8 s, 14%, a bluff)
        You call 87. (6 s, 11%)
        Ada calls 37, all in! (2 s, 100%)
      Hint 1: It's pouring at the quarry: the strike was within 3 km of it.
      Hint 2: The radar puts the strike west of the kirk.
      """
  })
}

// Which flash is reviewed

test "a review in mid-flash shows the flash before, and a number goes further back" with scenarios {
  with_game(() => {
    typed = "call, call, call / review, drop / review 1, quit"
    shown = answers("review", "--seed 7 --flashes 3", typed)
    expect shown[0] == """
      --- Flash 1 in review ---
        Ada checks. (10 s, 16%)
        Cal checks. (10 s, 17%)
        Ivo bets 6. (4 s, 50%)
        Rosa calls 6. (6 s, 18%)
        You call 6. (11 s, 1%)
        Ada drops out. (10 s, <1%)
        Cal drops out. (10 s, <1%)
      Hint 1: It's pouring at the tarn: the strike was within 3 km of it.
        Ivo checks. (4 s, 40%)
        Rosa checks. (6 s, 35%)
        You check. (11 s, <1%)
      Hint 2: A shepherd saw it come down north of the quarry.
        Ivo bets 19. (4 s, 54%)
        Rosa calls 19. (6 s, 40%)
        You call 19. (11 s, <1%)
      """
    expect shown[1] == shown[0]
    text = transcript("--seed 7 --flashes 3", typed, ends_line: false)
    expect text.count("--- Showdown ---") == 3 and text.count("in review") == 2
  })
}

test "a flash can't be reviewed while it's being played" with scenarios {
  line = each("review 2", "review 3", "review -1", "review -9223372036854775808")
  with_game(() => {
    expect answers("review", "--seed 7", "drop / {line}, quit") == [not_reviewed]
  })
}

test "asking with nothing to show is refused, and deals nothing" with scenarios {
  with_game(() => {
    typed = "review, review 1, tells, drop, review 2, review 0, review x, review 1 1, odds, quit"
    arguments = "--seed 7 --flashes 3"
    expect answers("review", arguments, typed) == List.filled_by(6, _ => copy not_reviewed)
    expect rows_of(answers("tells", arguments, typed)[0])
      == "You 0 0 0 0, Ada 0 0 0 0, Cal 0 0 0 0, Ivo 0 0 0 0, Rosa 0 0 0 0"
    text = transcript(arguments, typed, ends_line: false)
    expect text.count(nothing_dealt) == 1 and not text.contains("Flash 2")
    expect standings(text).contains("You 98")
  })
}

// The review that closes a game

test "the last showdown is followed by its review and the tells" with scenarios {
  with_game(() => {
    text = transcript("--seed 2 --flashes 1", "drop")
    expect text.lines()[..text.lines().size - 6].join("\n").ends_with("""
      Ada wins 8: 2 from you, 2 from Cal, 2 from Ivo, 2 from Rosa.
      Ada was bluffing.

      --- Flash 1 in review ---
        Ada bets 6. (10 s, 16%, a bluff)
        Cal drops out. (13 s, 0%)
        Ivo drops out. (16 s, 0%)
        Rosa drops out. (15 s, 4%)
        You drop out. (12 s, 25%)

            bets  bluffs  faced  dropped
      You      0       0      1        1
      Ada      1       1      0        0
      Cal      0       0      1        1
      Ivo      0       0      1        1
      Rosa     0       0      1        1

      The storm has passed.
      """)
    expect final_chips(text) == 500 and replay_options(text) == "--seed 2 --flashes 1"
  })
}

test "going broke brings the review and the tells too" with scenarios {
  with_game(() => {
    lines = transcript("--seed 7", "all in").lines()
    blocks = lines.split_where(line => line.is_empty()).list()
    [review, tells, farewell] = blocks.last_items(3) else panic("too little was printed")
    expect review[0] == "--- Flash 1 in review ---"
    expect review.has("  You raise by 92, all in! (11 s, 1%, a bluff)")
    expect review.has("  Rosa calls 92, all in! (6 s, 26%)")
    expect review.last_items(2).map(line => line.first_bytes(7)) == ["Hint 1:", "Hint 2:"]
    expect rows_of(tells.join("\n")).starts_with("You 1 1 1 0, ")
    expect farewell[0].starts_with("You're out of chips")
  })
}

test "nothing is reviewed unasked after quitting, even in the last flash" with scenarios {
  typed = each("", "drop, ", "drop / ", "call, call, call / drop / ") + each("quit", "")
  with_game(() => {
    text = transcript("--seed 7 --flashes 3", typed)
    expect not text.contains("in review") and not text.contains("faced  dropped")
  })
}
