import server/scenarios
import ./transcripts {
  drawn_lines, final_chips, moves_in, next_flash_question, nothing_dealt, replies, standings,
  transcript, with_game,
}

// On your turn

test "each prompt gives the pot and the price of the player's own turn" (weather: u32) {
  played = called_flash(weather)
  turns = played.flash.betting.moves.filter(move => move.seat == you)
  prompts = played.lines_before_the_showdown().filter(line => line.contains("Your move:"))

  // Each turn has one prompt for `map`, and one for `call`.
  expect prompts.size == 2 * turns.size
  var chips = 98
  for at, turn in turns {
    price = if turn.owed == 0 { "" } else { ", {turn.owed} to call" }
    expect prompts[2 * at].starts_with("Pot {turn.pot}, you have {chips}{price}. ")
    chips -= turn.owed
  }
}

test "mistakes, the map and help cost nothing, and change nothing" with scenarios {
  with_game(() => {
    text = transcript("--seed 7", "what, bet -5, bet 999, bet, map, help, quit")
    for reply in ["I don't know", "too little", "more than you have", "Say how many"] {
      expect text.count(reply) == 1
    }

    expect text.count("Your ring:") == 2 and text.count("Cal is brazen") == 2
    expect text.cut_text("You drop").1 == transcript("--seed 7", "").cut_text("You drop").1
  })
}

test "a refused move asks the same question again" with scenarios {
  with_game(() => {
    question = "Pot 218, you have 98, 98 to call. Your move: call or drop?\n"
    text = transcript("--seed 2874 --flashes 1", "check, raise 5, drop")
    expect text.count(question) == 3
    expect replies(text)[1] == "You can't check, as there's a bet to answer.\n{question}"
    expect replies(text)[2] == "You can't raise now, only call or drop.\n{question}"
  })
}

test "f means drop, and all means all in" with scenarios {
  (short, long) = each(("f", "drop"), ("all", "all in"))
  with_game(() => {
    expect transcript("--seed 7", short) == transcript("--seed 7", long)
  })
}

test "quitting drops out and pays the pot, and so does the end of the input" with scenarios {
  with_game(() => {
    text = transcript("--seed 7", "quit")
    expect text.contains("You drop out.") and text.contains("You head down the hill")
    expect final_chips(text) == 500
    expect transcript("--seed 7", "") == text
  })
}

// Between flashes

test "a blank line deals the next flash, even after a refusal" with scenarios {
  with_game(() => {
    text = transcript("--seed 7 --flashes 3", "drop, exit / drop,    , drop")
    expect text.count(nothing_dealt) == 1 and text.count("--- Showdown ---") == 3
    expect standings(text) == "Cal 109, Ivo 105, Rosa 98, You 94, Ada 94"
  })
}

test "any white space is a blank line" with scenarios {
  line = each("\t", " \r", "\u{b}", "\u{a0}\u{3000}")
  with_game(() => {
    expect transcript("--seed 7", "drop, {line}") == transcript("--seed 7", "drop /")
  })
}

test "spaces just before the end of the input deal the next flash" with scenarios {
  with_game(() => {
    spaces = "  "
    text = transcript("--seed 7 --flashes 3", "drop, {spaces}", ends_line: false)
    expect text.count("=== Flash") == 2 and moves_in(2, text).contains("You drop out.")
    expect text.contains("\nYou head down the hill, and leave the storm to the others.\n")
    expect standings(text) == "Ivo 112, Rosa 100, You 96, Ada 96, Cal 96"

    without = transcript("--seed 7 --flashes 3", "drop")
    expect not without.contains("Flash 2") and standings(without).contains("You 98")
  })
}

test "trying to leave between flashes costs no ante" with scenarios {
  (typed, refusals) = each(("drop, exit, qiut, map, no, drop, quit", 5), ("drop, exit", 1))
  with_game(() => {
    text = transcript("--seed 7 --flashes 3", typed)
    expect standings(text) == "Ivo 114, You 98, Ada 98, Cal 98, Rosa 92"
    expect text.count(nothing_dealt) == refusals and text.count(next_flash_question) == refusals + 1
    expect not text.contains("Flash 2")
  })
}

test "a refusal between flashes asks again, and changes nothing else" with scenarios {
  line = each("call", "all in", "y", " . ", "quit now", "é", "odds")
  with_game(() => {
    plain = transcript("--seed 7 --flashes 2", "drop / call")
    expect transcript("--seed 7 --flashes 2", "drop, {line} / call") == plain.replace(
      next_flash_question,
      "{next_flash_question}{nothing_dealt}\n{next_flash_question}",
    )
  })
}

test "a mistake between flashes doesn't get the reply that it would on a turn" with scenarios {
  with_game(() => {
    text = transcript("--seed 7 --flashes 3", "drop, check, bet, bet x, help me, tells 1, q")
    for reply in replies(text)[2..7] { expect reply == "{nothing_dealt}\n{next_flash_question}" }
    expect standings(text) == "Ivo 114, You 98, Ada 98, Cal 98, Rosa 92"
  })
}

test "help and quit aren't refused between flashes" with scenarios {
  typed = "drop, " + each("help, ", "h, ", " ? , ") + each("QUIT /", " q  /", "")
  with_game(() => {
    text = transcript("--seed 7", typed)
    expect text.count("Cal is brazen") == 2 and text.count(next_flash_question) == 2
    expect not text.contains(nothing_dealt) and not text.contains("Flash 2")
  })
}

// At either question

test "with or without asking, the same moves play the same game, word for word" (seed: u64) {
  set_time_limit(120s)
  request = each("odds", "review", "review 1", "review x", "tells")
  lines = drawn_lines(seed)
  var quiet = Storm(2, seed), curious = Storm(2, seed)
  plain = replies(quiet.play(lines.map(line => "{line}, ").join("") + "quit"))
  asked =
    replies(curious.play(lines.map(line => "{request}, {line}, ").join("") + "{request}, quit"))
  expect asked.size == 2 * plain.size - 1
  for at, reply in plain { expect asked[2 * at] == reply }
}

test "quitting ends the storm, in a flash or after it, whatever is typed next" {
  var storm = Storm(5, seed: 7)
  _ = storm.play(each("", "drop, ") + each("quit", "q") + " / drop".repeat(20))
  expect storm.game().number == 1
}
