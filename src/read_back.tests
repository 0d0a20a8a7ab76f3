// Reads whole storms back as a player would, and checks the reviews, the lines that name the
// bluffers and the tells against what was printed in play.
import ./cast { you }
import ./flash { Turn }
import ./game { Game }
import ./outcomes { could_cost_more_than_a_call }
import ./play { Storm }
import ./transcripts { drawn_lines, printed_size }
import ./valley { Seat, seats }

// A line of a review, as a player would read it.
data Noted { words: Text, seat: Seat, count: Text, chance: Text, is_bluff: Bool }

fn read_noted(line: Str) -> Noted? {
  (words, rest) = line.cut_text(" (")
  notes = (try rest).trim_suffix(")").split(',').map(note => note.trim())
  seat = valley.everyone.first_where(at => words.starts_with("  {cast.names[at]} "))
  Noted {
    words,
    seat: seat else panic("nobody made this move"),
    count: notes[0],
    chance: notes[1],
    is_bluff: notes[2..] == ["a bluff"],
  }
}

// Plays a review's move again, and returns it with what its maker knew.
fn Noted.replay(self, edit game: Game) -> Turn {
  view = game.flash.view(@seat)
  game.act(match @words.words().list()[1].trim_suffix("s") {
    "bet" | "raise" => :raise(printed_size(@words))
    "drop" => :drop
    else => :call
  })

  Turn { move: game.flash.betting.moves.last() else panic("no move"), view }
}

// A review has the lines that were printed in play, and the player's chances are what `odds` said.
fn check_against_play(review_lines: [Str], play: Str) {
  var lines = List<Str>(), chances = List<Text>(), by_bets = ""
  for line in play.lines() {
    if line.starts_with("You ") and line.ends_with("%") { by_bets = line.words().last() else "" }
    if line.starts_with("  You ") { chances.push(by_bets) }
    if line.starts_with("Hint ") or (line.starts_with("  ") and not line.ends_with("by bets")) {
      lines.push(line)
    }
  }

  expect review_lines.map(line => line.cut_text(" (").0) == lines
  noted = review_lines.filter_map(line => read_noted(line))
  expect noted.size == lines.count(line => not line.starts_with("Hint "))
  expect noted.filter(move => move.seat == you).map(move => move.chance) == chances
}

// Checks each count against the showdown's table, and each bluff against the printed chance and the
// pot of a game that replays the moves. Adds the flash to the tells, and returns the lines that
// should name its bluffers.
fn check_against_showdown(
  review_lines: [Str],
  end: Str,
  edit replayed: Game,
  edit tells: [[Int; 4]; seats],
) -> Text {
  rows = end.lines().filter(line => line.contains(" m  "))
  var lookouts = rows.size, has_bet = false, has_bluffed = [false; seats]
  for line in review_lines {
    move = read_noted(line) else {
      _ = replayed.next_round()
      has_bet = false
      continue
    }

    expect rows.any(
      row => row.words().list()[..3].join(" ") == "{cast.names[move.seat]} {move.count}"
    )
    is_bet = move.words.contains(" bet") or move.words.contains(" raise")
    is_drop = move.words.contains(" drop")
    number = move.chance.trim_chars(ascii_set("<>%")).to_int() else panic("no chance")
    turn = move.replay(edit replayed)
    expect move.is_bluff
      == (is_bet and number * lookouts < 100 and could_cost_more_than_a_call(turn))
    for column, counts in [is_bet, move.is_bluff, has_bet, has_bet and is_drop] {
      if counts { tells[move.seat][column] += 1 }
    }

    if move.is_bluff { has_bluffed[move.seat] = true }
    if is_bet { has_bet = true }
    if is_drop { lookouts -= 1 }
  }

  named = valley.everyone.filter(seat => has_bluffed[seat])
  named
    .map(seat => if seat == you {
      "\nYou were bluffing."
    } else {
      "\n{cast.names[seat]} was bluffing."
    })
    .join("")
}

test "the reviews, the bluffers and the tells agree with what was printed in play" {
  set_time_limit(120s)
  var flashes = 0, bluffs = 0
  for seed in 0..200 {
    typed = drawn_lines(u64(seed)).map(line => "odds, {line}, ").join("") + "odds, quit"
    var storm = Storm(6, u64(seed))
    var tells = [[0; 4]; seats], replayed = storm.game()
    text = storm.play(typed)
    for at, printed in text.split_text("\n=== Flash ").list()[1..] {
      (play, some(rest)) = printed.cut_text("--- Showdown ---\n") else panic("no showdown")
      [results, winnings, ..] = rest.split_text("\n\n").list() else panic("no winnings")
      report = storm.answer("review {at + 1}")
      expect report.lines()[0] == "--- Flash {at + 1} in review ---"
      check_against_play(report.lines()[1..], play)
      if at > 0 { replayed.next_flash() }
      named = check_against_showdown(report.lines()[1..], results, edit replayed, edit tells)
      expect winnings.ends_with(named) and winnings.count("bluffing") == named.count("bluffing")
      flashes += 1
    }

    for seat, row in storm.answer("tells").lines()[1..] {
      expect row.words().list()[1..].map(cell => cell.to_int() else panic("no number"))
        == tells[seat]
    }

    bluffs += tells.sum(row => row[1])
  }

  expect flashes > 500 and bluffs > 200
}
