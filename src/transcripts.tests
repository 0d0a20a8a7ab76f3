// Helpers that type into the real main, on a simulated machine, and read what it printed.
import random
import server/scenarios { run_command }
import ./main

// Tests write typed lines as the tickets do. In "bet 2, call / drop", a comma ends a line and a
// slash is a blank line. Unless `ends_line` is set, the input stops before the last line's end.
pub fn typing(lines: Str, ends_line: Bool = true) -> Text {
  input = lines.replace(" / ", "\n\n").replace(" /", "\n\n").replace(", ", "\n")
  if not ends_line or input.is_empty() or input.ends_with("\n") { input } else { input + "\n" }
}

test typing {
  "", true                    => ""
  "bet 2, call / drop", true  => "bet 2\ncall\n\ndrop\n"
  "bet 2, call / drop", false => "bet 2\ncall\n\ndrop"
  "drop /", true              => "drop\n\n"
  "drop / drop / ", true      => "drop\n\ndrop\n\n"
  "drop,  q , ", true         => "drop\n q \n"
}

pub fn with_game(scene: fn()) { scenarios.run(main.main, autostart: false, scene) }

pub fn transcript(arguments: Str, typed: Str, ends_line: Bool = true) -> Text {
  outcome = run_command(arguments, input: typing(typed, ends_line))
  expect outcome.exit_code == 0 and outcome.stderr == ""
  outcome.stdout
}

pub const next_flash_question = "Press Enter for the next flash, or type quit.\n"
pub const nothing_dealt = "Nothing was dealt. Press Enter alone to go on, or type quit.\n"

// With seed 56, these lines bring a side pot in flash 2, which Cal bluffs for.
pub const side_pot_game = "call, call, call / call, odds, call, review, quit"

const move_lines: List<Text> = ["call", "call", "call", "drop", "bet 6", "raise 30", "all in", ""]

// Enough lines for a short storm. Some will be refused, and a blank line follows each of them.
pub fn drawn_lines(seed: u64) -> List<Text> {
  var rng = random.new(seed)
  List.filled_by(40, _ => copy move_lines[rng.below(move_lines.size)]).flat_map(line => [line, ""])
}

// Cuts a transcript after each question. Piece n is the reply to the nth typed line.
pub fn replies(text: Str) -> List<Text> {
  var pieces: List<Text> = [""]
  for line in text.lines() {
    pieces[pieces.size - 1].add("{line}\n")
    if line.ends_with("or drop?") or "{line}\n" == next_flash_question { pieces.push("") }
  }

  pieces
}

// Plays these lines, and returns the answer to each that begins with the command. Checks that the
// same question follows each answer.
pub fn answers(command: Str, arguments: Str, typed: Str) -> List<Text> {
  pieces = replies(transcript(arguments, typed))
  var found = List<Text>()
  for at, line in typing(typed).lines() {
    if not line.lower_ascii().trim().starts_with(command) { continue }
    reply = pieces[at + 1].lines()
    expect reply.last() == pieces[at].lines().last()

    // The question between flashes has a blank line above it.
    found.push(reply[..reply.size - 1].join("\n").trim_suffix("\n"))
  }

  found
}

// Each lookout's name and chips, from the five lines before the last.
fn standing_rows(text: Str) -> List<(Text, Int)> {
  text.lines().last_items(6)[..5].map(line => {
    [_, name, chips, _] = line.words().list() else panic("not a row of the standings")
    (copy name, chips.to_int() else panic("no chips"))
  })
}

// As in "Ivo 114, You 98".
pub fn standings(text: Str) -> Text {
  standing_rows(text).map(((name, chips)) => "{name} {chips}").join(", ")
}

pub fn final_chips(text: Str) -> Int { standing_rows(text).sum(((_, chips)) => chips) }

// What was printed of each flash before its showdown.
fn flashes_of(text: Str) -> List<Text> {
  text.split_text("\n=== Flash ").list()[1..].map(rest => copy rest.cut_text("--- Showdown ---").0)
}

fn limit_in(line: Str) -> Int? {
  line.strip_prefix("Your rivals doubt your bets of up to ")?.strip_suffix(" chips.")?.to_int()
}

// The limit in each flash's doubt line, which mustn't be anywhere else.
pub fn doubts(text: Str) -> List<Int?> {
  found = flashes_of(text).map(flash => limit_in(flash.lines()[2]))
  expect text.count("Your rivals doubt") == found.count(limit => limit is not none)
  found
}

// A flash's moves, as in "Cal bets 9. Ivo drops out."
pub fn moves_in(number: Int, text: Str) -> Text {
  flash = flashes_of(text)[number - 1]
  flash.lines().filter(line => line.starts_with("  ")).map(line => line.trim()).join(" ")
}

// The rows of a table of tells, as in "You 0 0 3 0, Ada 2 0 1 1".
pub fn rows_of(tells: Str) -> Text {
  tells.lines()[1..].map(row => row.words().list().join(" ")).join(", ")
}

// The options that the last line gives.
pub fn replay_options(text: Str) -> Text {
  options =
    text.lines().last()?.strip_prefix("To play this storm again, use ") else panic("no line")
  options.trim_suffix(".")
}

// The N of "You bet N" or "You raise by N".
pub fn printed_size(line: Str) -> Int {
  numbers = line.words().filter_map(word => word.trim_chars(ascii_set(".,")).to_int())
  numbers[0]
}
