// Puts what everyone can see into words.
import unicode
import ./betting { Betting, Move, Round }
import ./cast { names, you }
import ./chart
import ./flash { Showdown }
import ./hints { Hint }
import ./pot { Chips }
import ./valley { Count, Seat, seats }

// As in "You call" and "Ada calls".
fn does(seat: Seat, verb: Str) -> Text {
  if seat == you { "{names[seat]} {verb}" } else { "{names[seat]} {verb}s" }
}

pub fn chips_in_hand(betting: Betting) -> Text {
  held = valley.everyone.map(seat => "{names[seat]} {betting.players[seat].chips}")
  "Pot {betting.pot()}. Chips: {held.join(", ")}."
}

pub fn doubt_line(limit: Int) -> Text { "Your rivals doubt your bets of up to {limit} chips." }

pub fn thunder(count: Count) -> Text {
  sound = match count {
    0..=3 => "a CRACK that shakes the hill!"
    4..=9 => "a heavy boom."
    10..=15 => "a long roll of thunder."
    else => "a far-off grumble."
  }

  "Lightning! You count {count.with_noun("second", "seconds")}, and then comes {sound}"
}

pub fn hint_line(round: Round, hint: Hint) -> Text { "Hint {round}: {hint.wording()}" }

pub fn last_move(betting: Betting) -> Text {
  move_line(betting.moves.last() else panic("nobody has moved yet"))
}

pub fn move_line(move: Move) -> Text {
  words = match move.action {
    :drop => "{does(move.seat, "drop")} out"
    :call if move.owed == 0 => does(move.seat, "check")
    :call => "{does(move.seat, "call")} {move.owed}"
    :raise(amount) if move.owed == 0 => "{does(move.seat, "bet")} {amount}"
    :raise(amount) => "{does(move.seat, "raise")} by {amount}"
  }

  if move.is_all_in { "  {words}, all in!" } else { "  {words}." }
}

// Everyone's count is shown, even when the pot wasn't contested, so that bluffs come to light.
pub fn showdown(end: Showdown) -> Text {
  dealt_in = valley.everyone.filter(seat => end.players[seat].stake > 0)
  by_distance = dealt_in.sorted_by(seat => valley.meters(seat, end.strike))
  var lines = by_distance.filter_map(seat => winnings(end, seat))
  if lines.is_empty() { lines.push("A dead heat: every stake goes back.") }
  if valley.nearest(dealt_in, end.strike) is [seat] and not end.players[seat].is_in {
    lines.push("{names[seat]} heard it first, but dropped out!")
  }

  "{chart.strike(end)}\n{results(end, by_distance)}\n{lines.join("\n")}"
}

fn results(end: Showdown, lookouts: [Seat]) -> Text {
  var rows: List<List<Text>> = [["", "count", "distance", "staked", "result", "chips"]]
  for seat in lookouts {
    player = end.players[seat]
    var row: List<Text> = [
      names[seat],
      "{valley.count(seat, end.strike)} s",
      "{valley.meters(seat, end.strike).with_commas()} m",
      "{player.stake}",
      signed(pot.net_gain(end.losses, seat)),
      "{end.chips[seat]}",
    ]
    if not player.is_in { row.push("dropped") }
    rows.push(row)
  }

  unicode.format_table(rows, [:left, :right, :right, :right, :right, :right])
}

fn winnings(end: Showdown, seat: Seat) -> Text? {
  payers = valley.everyone.filter(rival => end.losses[rival][seat] > 0)
  if payers.is_empty() { return none }
  parts = payers.map(rival => {
    "{end.losses[rival][seat]} from {if rival == you { "you" } else { names[rival] }}"
  })

  "{does(seat, "win")} {payers.sum(rival => end.losses[rival][seat])}: {parts.join(", ")}."
}

pub fn bluffing(seat: Seat) -> Text {
  "{names[seat]} {if seat == you { "were" } else { "was" }} bluffing."
}

// Lookouts with equal chips share a place.
pub fn standings(chips: [Chips; seats]) -> Text {
  var rows = List<List<Text>>()
  for seat in valley.everyone.sorted_by(lookout => -chips[lookout]) {
    place = 1 + chips.count(other => other > chips[seat])
    rows.push(["{place}.", names[seat], "{chips[seat]}", signed(chips[seat] - pot.starting_chips)])
  }

  unicode.format_table(rows, [:right, :left, :right, :right]).trim_end()
}

fn signed(number: Int) -> Text {
  if number > 0 { "+{number}" } else { "{number}" }
}
