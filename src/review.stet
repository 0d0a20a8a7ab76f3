// Looks back over the flashes that are finished.
import unicode
import ./bluffs
import ./cast { names }
import ./flash { Flash, Turn }
import ./game { FlashNumber }
import ./hints { Hint }
import ./narration
import ./percent
import ./valley { Seat }

// `faced` counts the turns with something to call, and `dropped` those of them that were given up.
data Tells { bets: Int, bluff_sizes: List<Int>, faced: Int, dropped: Int }

// A Review can only be made once a flash's betting is over, so nothing in it is still a secret.
pub type Review {
  number: FlashNumber,
  turns: List<Turn>,
  hints: List<Hint>,
  tells: List<Tells>,  // Each seat's are counted once, since finding a bluff takes some work.
}

pub fn Review.new(number: FlashNumber, flash: Flash) -> Review {
  require flash.betting.is_over()
  proved require flash.betting.is_over()
  claim identical(result.turns, flash.turns())

  turns = flash.turns()
  tells = valley.everyone.map(seat => count_tells(turns, seat))
  Review { number, turns, hints: flash.public_hints(), tells }
}

fn count_tells(turns: [Turn], seat: Seat) -> Tells {
  Tells {
    bets: turns.count(turn => turn.move.seat == seat and turn.move.action is :raise(_)),
    bluff_sizes: turns.filter_map(turn => bluff_size(turn, seat)),
    faced: turns.count(turn => is_facing_a_bet(turn, seat)),
    dropped: turns.count(turn => is_facing_a_bet(turn, seat) and turn.move.action is :drop),
  }
}

fn bluff_size(turn: Turn, seat: Seat) -> Int? {
  :raise(size) = turn.move.action else return none
  if turn.move.seat == seat and bluffs.is_bluff(turn) { size } else { none }
}

fn is_facing_a_bet(turn: Turn, seat: Seat) -> Bool { turn.move.seat == seat and turn.move.owed > 0 }

pub fn Review.bluffers(self) -> List<Seat> {
  valley.everyone.filter(seat => not @tells[seat].bluff_sizes.is_empty())
}

pub fn Review.report(self) -> Text {
  var lines: List<Text> = ["--- Flash {@number} in review ---"]
  for round in 0..=@hints.size {
    if round > 0 { lines.push(narration.hint_line(round, @hints[round - 1])) }
    for turn in @turns {
      if turn.move.round == round { lines.push(annotated(turn)) }
    }
  }

  lines.join("\n")
}

fn annotated(turn: Turn) -> Text {
  verdict = if bluffs.is_bluff(turn) { ", a bluff" } else { "" }
  notes = "{turn.view.count} s, {percent.text(bluffs.chance(turn))}{verdict}"
  "{narration.move_line(turn.move)} ({notes})"
}

pub fn tells_table(finished: [Review]) -> Text {
  var rows: List<List<Text>> = [["", "bets", "bluffs", "faced", "dropped"]]
  for seat in valley.everyone {
    own = finished.map(review => review.tells[seat])
    rows.push([
      names[seat],
      "{own.sum(tells => tells.bets)}",
      "{own.sum(tells => tells.bluff_sizes.size)}",
      "{own.sum(tells => tells.faced)}",
      "{own.sum(tells => tells.dropped)}",
    ])
  }

  unicode.format_table(rows, [:left, :right, :right, :right, :right]).trim_end()
}

// Returns the largest bet or raise of a lookout's that's doubted, or none if they haven't been
// caught bluffing often enough. The flash that's being played can't count, since telling a bluff
// from an honest bet takes its maker's count.
pub fn doubt_limit(seat: Seat, finished: [Review]) -> Int? {
  bets = finished.sum(review => review.tells[seat].bets)
  sizes = finished.flat_map(review => review.tells[seat].bluff_sizes)
  largest = try sizes.max()
  if sizes.size >= 2 and 3 * sizes.size > bets { 2 * largest } else { none }
}

pub type Request = latest | numbered(Int) | not_a_number | tells

// Answers a request from the storm's finished flashes, and from nothing else.
pub fn answer(request: Request, finished: [Review]) -> Text {
  wanted = match request {
    :latest => finished.last()
    :numbered(number) => finished.first_where(review => review.number == number)
    :not_a_number => none
    :tells => return tells_table(finished)
  }

  wanted?.report() else "Only a finished flash can be reviewed."
}
