// Counts how each lookout has bet in the flashes that are finished.
import unicode
import ./bluffs
import ./cast { names }
import ./flash { Flash, Turn }
import ./valley { Seat }

// `faced` counts the turns with something to call, and `dropped` those of them that were given up.
pub data Tells { bets: Int, bluff_sizes: List<Int>, faced: Int, dropped: Int }

// Everyone's tells, by seat, over one flash or several. A flash can only be counted once its
// betting is over, since telling a bluff from an honest bet takes its maker's count.
pub type Tally { pub readonly rows: List<Tells> }

pub fn Tally.empty() -> Tally {
  Tally { rows: valley.everyone.map(seat => count_tells([], seat)) }
}

pub fn Tally.new(flash: Flash) -> Tally {
  require flash.betting.is_over()
  proved require flash.betting.is_over()

  turns = flash.turns()
  Tally { rows: valley.everyone.map(seat => count_tells(turns, seat)) }
}

fn count_tells(turns: [Turn], seat: Seat) -> Tells {
  Tells {
    bets: turns.count(turn => turn.move.seat == seat and turn.move.action is :raise(_)),
    bluff_sizes: turns.filter_map(turn => bluff_size(turn, seat)),
    faced: turns.count(turn => is_facing_a_bet(turn, seat)),
    dropped: turns.count(turn => is_facing_a_bet(turn, seat) and turn.move.action is :drop),
  }
}

fn bluff_size(turn: Turn, seat: Seat) -> Int? {
  :raise(size) = turn.move.action else return none
  if turn.move.seat == seat and bluffs.is_bluff(turn) { size } else { none }
}

fn is_facing_a_bet(turn: Turn, seat: Seat) -> Bool { turn.move.seat == seat and turn.move.owed > 0 }

pub fn Tally.add(edit self, other: Tally) {
  for seat, more in other.rows {
    edit row = @rows[seat]
    row.bets += more.bets
    row.bluff_sizes.extend(more.bluff_sizes)
    row.faced += more.faced
    row.dropped += more.dropped
  }
}

pub fn Tally.bluffers(self) -> List<Seat> {
  valley.everyone.filter(seat => not @rows[seat].bluff_sizes.is_empty())
}

pub fn Tally.report(self) -> Text {
  var lines: List<List<Text>> = [["", "bets", "bluffs", "faced", "dropped"]]
  for seat, row in @rows {
    lines.push([
      names[seat],
      "{row.bets}",
      "{row.bluff_sizes.size}",
      "{row.faced}",
      "{row.dropped}",
    ])
  }

  unicode.format_table(lines, [:left, :right, :right, :right, :right]).trim_end()
}
