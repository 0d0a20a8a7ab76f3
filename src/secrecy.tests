// Before a showdown, nobody learns more than their own count, the hints so far and the bets.
import server/scenarios { becomes_true, start_command }
import ./betting { Action, Move }
import ./cast { you }
import ./flash { Flash }
import ./hints { Hint }
import ./play { Played, Storm, called_flash }
import ./tells { Tally }
import ./transcripts { replies, transcript, typing, with_game }
import ./valley { Count, Seat, seats }

// All that a lookout may know at some moment of a flash.
data Knowledge { seat: Seat, count: Count, hints: List<Hint>, moves: List<Move> }

fn knowledge(flash: Flash, seat: Seat, hints_out: Int, moves_made: Int) -> Knowledge {
  Knowledge {
    seat,
    count: valley.count(seat, flash.showdown().strike),
    hints: flash.public_hints()[..hints_out],
    moves: flash.betting.moves[..moves_made],
  }
}

// What the rivals know

test "in flashes that a rival can't tell apart, they make the same move" {
  set_time_limit(120s)
  var earlier = Map<Knowledge, Action>(), comparisons = [0; seats]
  for weather in 0..600 {
    flash = called_flash(weather).flash
    for at, move in flash.betting.moves {
      if earlier.put(knowledge(flash, move.seat, move.round, at), move.action) is some(action) {
        expect move.action == action
        comparisons[move.seat] += 1
      }
    }
  }

  expect comparisons.all(times => times > 400)
}

// One more bluff would bring doubt on. If it counted at once, it would give the player's count
// away.
test "a rival's answer to a bet doesn't depend on whether it's a bluff" {
  set_time_limit(120s)
  var start = Storm(2, seed: 574)
  _ = start.play("bet 2, drop, quit")
  expect start.answer("tells").lines()[1].words().list()[..3] == ["You", "1", "1"]
  var earlier = Map<Knowledge, (Action, Bool)>(), comparisons = 0
  for weather in 0..600 {
    flash = start.play_flash_in(weather, "bet 2, drop, ".repeat(2)).flash
    has_bluffed = Tally(flash).bluffers().has(you)
    for at, move in flash.betting.moves {
      if move.seat == you { continue }
      known = knowledge(flash, move.seat, move.round, at)
      if earlier.put(known, (move.action, has_bluffed)) is some((action, had_bluffed)) {
        expect move.action == action
        if move.owed > 0 and has_bluffed != had_bluffed { comparisons += 1 }
      }
    }
  }

  expect comparisons > 100
}

// What the player is told

// This would catch the seed in any form, and anything else that tells one strike from another.
test "all that's printed before the first bet follows from your count" with scenarios {
  with_game(() => {
    var openings = Map<Text, Text>()
    for seed in 0..40 {
      (opening, rest) = transcript("--seed {seed}", "").cut_text("--+\n  Ada ")
      expect rest is not none
      thunder = opening.lines().first_where(line => line.starts_with("Lightning!")) else ""
      if openings.put(thunder, opening) is some(other) { expect opening == other }
    }

    expect 5 < openings.size < 25
  })
}

test "the game waits at a whole line, and keeps the strike hidden till then" with scenarios {
  with_game(() => {
    process = start_command("--seed 7")
    expect becomes_true(1s, () => process.stdout().ends_with("or drop?\n"))
    expect not process.stdout().contains("*") and not process.stdout().contains("Hint 1")
    process.type_text(typing("drop"))
    expect becomes_true(1s, () => process.stdout().ends_with("or type quit.\n"))
    process.type_text(typing("quit"))
    expect process.wait_for_exit(1s) == 0
  })
}

test "in flashes that the player can't tell apart, the same lines are printed" {
  set_time_limit(120s)
  var earlier = Map<(Knowledge, Int), Text>(), late_comparisons = 0
  for weather in 0..600 {
    played = called_flash(weather)
    var hints_out = 0, moves_made = 0
    for at, line in played.lines_before_the_showdown() {
      if line.starts_with("Hint ") { hints_out += 1 }
      if line.starts_with("  ") { moves_made += 1 }
      known = knowledge(played.flash, you, hints_out, moves_made)
      if earlier.put((known, at), line) is some(other) {
        expect line == other
        if hints_out == 2 { late_comparisons += 1 }
      }
    }
  }

  expect late_comparisons > 100
}

test "in flashes that the player can't tell apart, asking gets the same answers" {
  set_time_limit(120s)
  var earlier = Map<Knowledge, Text>(), late_comparisons = 0
  var start = Storm(2, seed: 7)
  _ = start.play("drop, quit")
  for weather in 0..600 {
    // The first flash is always the same one, and the second has other weather each time.
    Played { flash, printed } =
      start.play_flash_in(weather, "odds, review, review 2, tells, call, ".repeat(20))
    pieces = replies(printed)
    var turns = 0
    for at, move in flash.betting.moves {
      if move.seat != you { continue }
      told = pieces[5 * turns + 1..5 * turns + 5].join("")
      turns += 1
      if earlier.put(knowledge(flash, you, move.round, at), told) is some(other) {
        expect told == other
        if move.round == 2 { late_comparisons += 1 }
      }
    }
  }

  expect late_comparisons > 5
}
