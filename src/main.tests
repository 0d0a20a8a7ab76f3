// The options, the seed and the last line. These tests run the real main on a simulated machine.
import server/scenarios { run_command }
import ./transcripts { final_chips, replay_options, transcript, with_game }

fn printed_seed(text: Str) -> u64 {
  replay_options(text).words().get(1)?.to_u64() else panic("no seed")
}

table Line    | text: Str {
  check       | "check"
  call        | "call"
  small_bet   | "bet 2"
  large_raise | "raise 30"
  all_in      | "all in"
  drop        | "drop"
  blank       | ""
}

// The lengths are on both sides of the usual 15.
type Length = Int where 1 <= it <= 20

// Whole games

test "a storm has a showdown for each flash, and its seed repeats it" with scenarios {
  with_game(() => {
    typed = "drop / ".repeat(3)
    text = transcript("--seed 7 --flashes 3", typed)
    expect text.count("--- Showdown ---") == 3 and text.count("* the strike") == 3
    expect text.contains("The storm has passed.") and text.ends_with("--seed 7 --flashes 3.\n")
    expect transcript("--seed 7 --flashes 3", typed) == text
    expect transcript("--seed 8 --flashes 3", typed).replace("seed 8", "seed 7") != text
  })
}

test "whatever is typed, the game ends with 500 chips" (seed: u64, lines: List<Line>)
    with scenarios {
  // With a blank line after each, the game is sure to get past the question between flashes.
  typed = lines.map(line => line.text).join(each(", ", " / "))
  with_game(() => {
    expect final_chips(transcript("--seed {seed} --flashes 3", typed, ends_line: false)) == 500
  })
}

// The options

test "a bad option is refused" with scenarios {
  arguments = each("--flashes 0", "--seed -1", "--seed x", "extra")
  with_game(() => {
    outcome = run_command(arguments)
    expect outcome.exit_code == 2 and outcome.stdout == ""
  })
}

test "a game without a seed has a new storm" with scenarios {
  with_game(() => { expect transcript("", "") != transcript("", "") })
}

// With few seeds, a player could try them all against the showdowns so far, and see what's to come.
test "a game without a seed picks all 64 bits of one at random" with scenarios {
  with_game(() => {
    seeds = List.filled_by(40, _ => printed_seed(transcript("", "")))
    expect Set.of(seeds).size == seeds.size
    for bit in 0..64 {
      expect Set.of(seeds.map(seed => (seed >> bit) & 1)).size == 2
    }
  })
}

// The last line

test "the seed is only printed in the last line" with scenarios {
  arguments = each("--seed 987654321 --flashes 2", "--flashes 2")
  with_game(() => {
    text = transcript(arguments, "help, map, what, drop, help / drop")
    expect text.count("--- Showdown ---") == 2
    seed = printed_seed(text)
    expect text.ends_with("--seed {seed} --flashes 2.\n") and text.count("{seed}") == 1
  })
}

test "the last line gives a storm's length, even if the game ended early" with scenarios {
  typed = each("drop, exit, qiut, map, no, drop, quit", "drop, exit", "drop / ".repeat(3))
  with_game(() => {
    expect transcript("--seed 7 --flashes 3", typed)
      .ends_with("\nTo play this storm again, use --seed 7 --flashes 3.\n")
  })
}

test "the last line leaves out a length of 15" with scenarios {
  with_game(() => {
    text = transcript("--seed 7", "drop, help, QUIT")
    expect text.ends_with("\nTo play this storm again, use --seed 7.\n")
    expect transcript("--seed 7 --flashes 15", "drop, help, QUIT") == text
  })
}

test "a short storm without a seed can be played again" with scenarios {
  with_game(() => {
    text = transcript("--flashes 2", "drop / drop")
    expect replay_options(text) == "--seed {printed_seed(text)} --flashes 2"
    expect transcript(replay_options(text), "drop / drop") == text
  })
}

test "the last line's options and the same typed lines play the same game again" (
  seed: u64?,
  length: Length?,
  lines: List<Line>,
) with scenarios {
  var options = List<Text>()
  if seed is some(number) { options.push("--seed {number}") }
  if length is some(number) { options.push("--flashes {number}") }
  typed = lines.map(line => "{line.text} / ").join("")
  with_game(() => {
    text = transcript(options.join(" "), typed)
    expect transcript(replay_options(text), typed) == text
  })
}
