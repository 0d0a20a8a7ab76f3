// These tests run the real main on a simulated machine.
import server/scenarios { becomes_true, run_command, start_command }
import ./transcripts {
  answers, final_chips, next_flash_question, nothing_dealt, rows_of, side_pot_game, standings,
  transcript, typing, with_game,
}

test "a storm has a showdown for each flash, and its seed repeats it" with scenarios {
  with_game(() => {
    typed = "drop / ".repeat(3)
    text = transcript("--seed 7 --flashes 3", typed)
    expect text.count("--- Showdown ---") == 3 and text.count("* the strike") == 3
    expect text.contains("The storm has passed.") and text.ends_with("--seed 7 --flashes 3.\n")
    expect transcript("--seed 7 --flashes 3", typed) == text
    expect transcript("--seed 8 --flashes 3", typed).replace("seed 8", "seed 7") != text
  })
}

fn replay_options(text: Str) -> Text {
  options =
    text.lines().last()?.strip_prefix("To play this storm again, use ") else panic("no line")
  options.trim_suffix(".")
}

fn printed_seed(text: Str) -> u64 {
  replay_options(text).words().get(1)?.to_u64() else panic("no seed")
}

test "the seed is only printed in the last line" with scenarios {
  arguments = each("--seed 987654321 --flashes 2", "--flashes 2")
  with_game(() => {
    text = transcript(arguments, "help, map, what, drop, help / drop")
    expect text.count("--- Showdown ---") == 2
    seed = printed_seed(text)
    expect text.ends_with("--seed {seed} --flashes 2.\n") and text.count("{seed}") == 1
  })
}

test "the last line gives a storm's length, even if the game ended early" with scenarios {
  typed = each("drop, exit, qiut, map, no, drop, quit", "drop, exit", "drop / ".repeat(3))
  with_game(() => {
    expect transcript("--seed 7 --flashes 3", typed)
      .ends_with("\nTo play this storm again, use --seed 7 --flashes 3.\n")
  })
}

test "the last line leaves out a length of 15" with scenarios {
  with_game(() => {
    text = transcript("--seed 7", "drop, help, QUIT")
    expect text.ends_with("\nTo play this storm again, use --seed 7.\n")
    expect transcript("--seed 7 --flashes 15", "drop, help, QUIT") == text
  })
}

test "a short storm without a seed can be played again" with scenarios {
  with_game(() => {
    text = transcript("--flashes 2", "drop / drop")
    expect replay_options(text) == "--seed {printed_seed(text)} --flashes 2"
    expect transcript(replay_options(text), "drop / drop") == text
  })
}

test "a game without a seed has a new storm" with scenarios {
  with_game(() => { expect transcript("", "") != transcript("", "") })
}

// With few seeds, a player could try them all against the showdowns so far, and see what's to come.
test "a game without a seed picks all 64 bits of one at random" with scenarios {
  with_game(() => {
    seeds = List.filled_by(40, _ => printed_seed(transcript("", "")))
    expect Set.of(seeds).size == seeds.size
    for bit in 0..64 {
      expect Set.of(seeds.map(seed => (seed >> bit) & 1)).size == 2
    }
  })
}

// This would catch the seed in any form, and anything else that tells one strike from another.
test "all that's printed before the first bet follows from your count" with scenarios {
  with_game(() => {
    var openings = Map<Text, Text>()
    for seed in 0..40 {
      (opening, rest) = transcript("--seed {seed}", "").cut_text("--+\n  Ada ")
      expect rest is not none
      thunder = opening.lines().first_where(line => line.starts_with("Lightning!")) else ""
      if openings.put(thunder, opening) is some(other) { expect opening == other }
    }

    expect 5 < openings.size < 25
  })
}

test "the count that you're told is the one that the showdown gives you" with scenarios {
  with_game(() => {
    lines = transcript("--seed 7", "drop / ".repeat(15)).lines()
    told = lines.filter(line => line.starts_with("Lightning!"))
    shown = lines.filter(line => line.starts_with("You  ") and line.contains(" s "))
    expect told.size == 15 and shown.size == 15
    for at, line in told { expect line.words().get(3) == shown[at].words().get(1) }
  })
}

test "the game waits at a whole line, and keeps the strike hidden till then" with scenarios {
  with_game(() => {
    process = start_command("--seed 7")
    expect becomes_true(1s, () => process.stdout().ends_with("or drop?\n"))
    expect not process.stdout().contains("*") and not process.stdout().contains("Hint 1")
    process.type_text(typing("drop"))
    expect becomes_true(1s, () => process.stdout().ends_with("or type quit.\n"))
    process.type_text(typing("quit"))
    expect process.wait_for_exit(1s) == 0
  })
}

test "quitting drops out and pays the pot, and so does the end of the input" with scenarios {
  with_game(() => {
    text = transcript("--seed 7", "quit")
    expect text.contains("You drop out.") and text.contains("You head down the hill")
    expect final_chips(text) == 500
    expect transcript("--seed 7", "") == text
  })
}

test "mistakes, the map and help cost nothing, and change nothing" with scenarios {
  with_game(() => {
    text = transcript("--seed 7", "what, bet -5, bet 999, bet, map, help, quit")
    for reply in ["I don't know", "too little", "more than you have", "Say how many"] {
      expect text.count(reply) == 1
    }

    expect text.count("Your ring:") == 2 and text.count("Cal is brazen") == 2
    expect text.cut_text("You drop").1 == transcript("--seed 7", "").cut_text("You drop").1
  })
}

// The results in the last showdown's table, as in "Ada +148, You -46", and then the lines below it.
fn last_payout(text: Str) -> Text {
  lines = text.lines()
  heading = lines.find_last_where(line => line.ends_with("result  chips")) else panic("no table")
  blocks = lines[heading + 1..].split_where(line => line.is_empty()).list()
  results = blocks[0].map(row => {
    cells = row.words().list()
    "{cells[0]} {cells[6]}"
  })

  "{results.join(", ")}\n{blocks[1].join("\n")}"
}

test "a lookout who wins a side pot has a line, even if they lost more than that" with scenarios {
  with_game(() => {
    expect last_payout(transcript("--seed 56", "call, call, call / call, call, quit")) == """
      Ada +148, You -46, Rosa -2, Cal -98, Ivo -2
      Ada wins 148: 72 from you, 72 from Cal, 2 from Ivo, 2 from Rosa.
      You win 26: 26 from Cal.
      Cal was bluffing.
      """
  })
}

test "three winners have three lines, nearest first" with scenarios {
  with_game(() => {
    text = transcript("--seed 10193", "all in / ".repeat(8) + "all in, quit")
    expect text.count("--- Showdown ---") == 9
    expect last_payout(text) == """
      Ivo +216, Ada -60, Cal -20, You -136
      Ivo wins 216: 72 from you, 72 from Ada, 72 from Cal.
      Ada wins 12: 6 from you, 6 from Cal.
      Cal wins 58: 58 from you.
      """
  })
}

test "trying to leave between flashes costs no ante" with scenarios {
  (typed, refusals) = each(("drop, exit, qiut, map, no, drop, quit", 5), ("drop, exit", 1))
  with_game(() => {
    text = transcript("--seed 7 --flashes 3", typed)
    expect standings(text) == "Ivo 114, You 98, Ada 98, Cal 98, Rosa 92"
    expect text.count(nothing_dealt) == refusals and text.count(next_flash_question) == refusals + 1
    expect not text.contains("Flash 2")
  })
}

test "a blank line deals the next flash, even after a refusal" with scenarios {
  with_game(() => {
    text = transcript("--seed 7 --flashes 3", "drop, exit / drop,    , drop")
    expect text.count(nothing_dealt) == 1 and text.count("--- Showdown ---") == 3
    expect standings(text) == "Cal 109, Ivo 105, Rosa 98, You 94, Ada 94"
  })
}

test "any white space is a blank line" with scenarios {
  line = each("\t", " \r", "\u{b}", "\u{a0}\u{3000}")
  with_game(() => {
    expect transcript("--seed 7", "drop, {line}") == transcript("--seed 7", "drop /")
  })
}

test "a refusal between flashes asks again, and changes nothing else" with scenarios {
  line = each("call", "all in", "y", " . ", "quit now", "é", "odds")
  with_game(() => {
    plain = transcript("--seed 7 --flashes 2", "drop / call")
    expect transcript("--seed 7 --flashes 2", "drop, {line} / call") == plain.replace(
      next_flash_question,
      "{next_flash_question}{nothing_dealt}\n{next_flash_question}",
    )
  })
}

test "help and quit aren't refused between flashes" with scenarios {
  typed = "drop, " + each("help, ", "h, ", " ? , ") + each("QUIT /", " q  /", "")
  with_game(() => {
    text = transcript("--seed 7", typed)
    expect text.count("Cal is brazen") == 2 and text.count(next_flash_question) == 2
    expect not text.contains(nothing_dealt) and not text.contains("Flash 2")
  })
}

test "odds weighs the bets, and prices a call if there is one" with scenarios {
  with_game(() => {
    shown = answers("odds", "--seed 7 --flashes 3", "odds, call, ODDS, quit")
    expect shown[0] == """
            by map  by bets
      You      11%       1%
      Ada      25%       3%
      Cal      17%      10%
      Ivo      21%      68%
      Rosa     27%      17%
      Calling 6 brings back 0.4 on average.
      """
    expect shown[1] == """
            by map  by bets
      You      <1%      <1%
      Ivo      91%      77%
      Rosa      8%      23%
      """
  })
}

test "odds counts a side pot that the likely winner can't reach" with scenarios {
  with_game(() => {
    expect answers("odds", "--seed 56", side_pot_game)[0] == """
           by map  by bets
      You     57%      11%
      Ada     43%      89%
      Cal      0%       0%
      Calling 87 brings back 70.8 on average.
      """
  })
}

test "a review between flashes gives each move's count, chance and bluff" with scenarios {
  with_game(() => {
    expect answers("review", "--seed 56", side_pot_game)[0] == """
      --- Flash 2 in review ---
        Cal bets 9. (8 s, 31%)
        Ivo drops out. (8 s, 4%)
        Rosa drops out. (7 s, 19%)
        You call 9. (6 s, 37%)
        Ada raises by 24. (2 s, 100%)
        Cal raises by 63, all in! (8 s, 14%, a bluff)
        You call 87. (6 s, 11%)
        Ada calls 37, all in! (2 s, 100%)
      Hint 1: It's pouring at the quarry: the strike was within 3 km of it.
      Hint 2: The radar puts the strike west of the kirk.
      """
  })
}

test "a review in mid-flash shows the flash before, and a number goes further back" with scenarios {
  with_game(() => {
    typed = "call, call, call / review, drop / review 1, quit"
    shown = answers("review", "--seed 7 --flashes 3", typed)
    expect shown[0] == """
      --- Flash 1 in review ---
        Ada checks. (10 s, 16%)
        Cal checks. (10 s, 17%)
        Ivo bets 6. (4 s, 50%)
        Rosa calls 6. (6 s, 18%)
        You call 6. (11 s, 1%)
        Ada drops out. (10 s, <1%)
        Cal drops out. (10 s, <1%)
      Hint 1: It's pouring at the tarn: the strike was within 3 km of it.
        Ivo checks. (4 s, 40%)
        Rosa checks. (6 s, 35%)
        You check. (11 s, <1%)
      Hint 2: A shepherd saw it come down north of the quarry.
        Ivo bets 19. (4 s, 54%)
        Rosa calls 19. (6 s, 40%)
        You call 19. (11 s, <1%)
      """
    expect shown[1] == shown[0]
    text = transcript("--seed 7 --flashes 3", typed, ends_line: false)
    expect text.count("--- Showdown ---") == 3 and text.count("in review") == 2
  })
}

const not_reviewed = "Only a finished flash can be reviewed."

test "a flash can't be reviewed while it's being played" with scenarios {
  line = each("review 2", "review 3", "review -1", "review -9223372036854775808")
  with_game(() => {
    expect answers("review", "--seed 7", "drop / {line}, quit") == [not_reviewed]
  })
}

test "the tells only count the flashes that are finished" with scenarios {
  with_game(() => {
    typed = "call, call, call, tells / call, tells, call, tells, quit"
    shown = answers("tells", "--seed 56", typed)
    expect rows_of(shown[0]) == "You 0 0 3 0, Ada 2 0 1 1, Cal 0 0 1 1, Ivo 0 0 1 1, Rosa 1 0 2 0"
    expect shown[1] == shown[0]
    expect shown[2] == """
            bets  bluffs  faced  dropped
      You      0       0      5        0
      Ada      3       0      3        1
      Cal      2       1      2        1
      Ivo      0       0      2        2
      Rosa     1       0      3        1
      """
  })
}

test "asking with nothing to show is refused, and deals nothing" with scenarios {
  with_game(() => {
    typed = "review, review 1, tells, drop, review 2, review 0, review x, review 1 1, odds, quit"
    arguments = "--seed 7 --flashes 3"
    expect answers("review", arguments, typed) == List.filled_by(6, _ => copy not_reviewed)
    expect rows_of(answers("tells", arguments, typed)[0])
      == "You 0 0 0 0, Ada 0 0 0 0, Cal 0 0 0 0, Ivo 0 0 0 0, Rosa 0 0 0 0"
    text = transcript(arguments, typed, ends_line: false)
    expect text.count(nothing_dealt) == 1 and not text.contains("Flash 2")
    expect standings(text).contains("You 98")
  })
}

test "the last showdown is followed by its review and the tells" with scenarios {
  with_game(() => {
    text = transcript("--seed 2 --flashes 1", "drop")
    expect text.lines()[..text.lines().size - 6].join("\n").ends_with("""
      Ada wins 8: 2 from you, 2 from Cal, 2 from Ivo, 2 from Rosa.
      Ada was bluffing.

      --- Flash 1 in review ---
        Ada bets 6. (10 s, 16%, a bluff)
        Cal drops out. (13 s, 0%)
        Ivo drops out. (16 s, 0%)
        Rosa drops out. (15 s, 4%)
        You drop out. (12 s, 25%)

            bets  bluffs  faced  dropped
      You      0       0      1        1
      Ada      1       1      0        0
      Cal      0       0      1        1
      Ivo      0       0      1        1
      Rosa     0       0      1        1

      The storm has passed.
      """)
    expect final_chips(text) == 500 and replay_options(text) == "--seed 2 --flashes 1"
  })
}

test "going broke brings the review and the tells too" with scenarios {
  with_game(() => {
    lines = transcript("--seed 7", "all in").lines()
    blocks = lines.split_where(line => line.is_empty()).list()
    [review, tells, farewell] = blocks.last_items(3) else panic("too little was printed")
    expect review[0] == "--- Flash 1 in review ---"
    expect review.has("  You raise by 92, all in! (11 s, 1%, a bluff)")
    expect review.has("  Rosa calls 92, all in! (6 s, 26%)")
    expect review.last_items(2).map(line => line.first_bytes(7)) == ["Hint 1:", "Hint 2:"]
    expect rows_of(tells.join("\n")).starts_with("You 1 1 1 0, ")
    expect farewell[0].starts_with("You're out of chips")
  })
}

test "nothing is reviewed unasked after quitting, even in the last flash" with scenarios {
  typed = each("", "drop, ", "drop / ", "call, call, call / drop / ") + each("quit", "")
  with_game(() => {
    text = transcript("--seed 7 --flashes 3", typed)
    expect not text.contains("in review") and not text.contains("faced  dropped")
  })
}

table Line    | text: Str {
  check       | "check"
  call        | "call"
  small_bet   | "bet 2"
  large_raise | "raise 30"
  all_in      | "all in"
  drop        | "drop"
  blank       | ""
}

test "whatever is typed, the game ends with 500 chips" (seed: u64, lines: List<Line>)
    with scenarios {
  // With a blank line after each, the game is sure to get past the question between flashes.
  typed = lines.map(line => line.text).join(each(", ", " / "))
  with_game(() => {
    expect final_chips(transcript("--seed {seed} --flashes 3", typed, ends_line: false)) == 500
  })
}

// The lengths are on both sides of the usual 15.
type Length = Int where 1 <= it <= 20

test "the last line's options and the same typed lines play the same game again" (
  seed: u64?,
  length: Length?,
  lines: List<Line>,
) with scenarios {
  var options = List<Text>()
  if seed is some(number) { options.push("--seed {number}") }
  if length is some(number) { options.push("--flashes {number}") }
  typed = lines.map(line => "{line.text} / ").join("")
  with_game(() => {
    text = transcript(options.join(" "), typed)
    expect transcript(replay_options(text), typed) == text
  })
}

test "a bad option is refused" with scenarios {
  arguments = each("--flashes 0", "--seed -1", "--seed x", "extra")
  with_game(() => {
    outcome = run_command(arguments)
    expect outcome.exit_code == 2 and outcome.stdout == ""
  })
}
