import random { Rng }
import server/scenarios
import ./betting { Action }
import ./fixtures { bet_to_the_end, finished_flash }
import ./flash { Flash }
import ./transcripts { transcript, with_game }

test "each kind of move has its words" {
  var betting = Betting([100, 100, 100, 9, 100], ante: 2, opener: 0)
  for (action, words) in [
    (Action.call, "  You check."),
    (:raise(5), "  Ada bets 5."),
    (:raise(10), "  Cal raises by 10."),
    (:call, "  Ivo calls 7, all in!"),
    (:drop, "  Rosa drops out."),
    (:call, "  You call 15."),
  ] {
    betting.act(action)
    expect last_move(betting) == words
  }

  expect chips_in_hand(betting) == "Pot 52. Chips: You 83, Ada 93, Cal 83, Ivo 0, Rosa 98."
}

test "a move keeps its words after its maker has gone all in" {
  var betting = Betting([20, 100, 0, 0, 0], ante: 2, opener: 0)
  for action in [Action.raise(5), :raise(50), :call] { betting.act(action) }
  expect betting.moves.map(move => move_line(move))
    == ["  You bet 5.", "  Ada raises by 50.", "  You call 13, all in!"]
}

test "the thunder's sound goes by your count" with scenarios {
  (seed, count, sound) = each(
    (58, "1 second", "a CRACK that shakes the hill!"),
    (65, "3 seconds", "a CRACK that shakes the hill!"),
    (17, "4 seconds", "a heavy boom."),
    (8, "9 seconds", "a heavy boom."),
    (19, "10 seconds", "a long roll of thunder."),
    (29, "15 seconds", "a long roll of thunder."),
    (11, "16 seconds", "a far-off grumble."),
  )
  with_game(() => {
    expect transcript("--seed {seed}", "")
      .contains("\nLightning! You count {count}, and then comes {sound}\n")
  })
}

fn below_the_map(flash: Flash) -> Text { showdown(flash.showdown()).lines()[20..].join("\n") }

test "a showdown says who won what from whom, side pots included" {
  flash = finished_flash([50, 240, 0, 200, 10], [:raise(48), :call, :drop, :call])
  expect below_the_map(flash) == """
          count  distance  staked  result  chips
    Rosa    4 s   1,280 m      10     +22     32
    You     6 s   1,969 m      50     +30     80
    Ivo     8 s   2,778 m       2      -2    198  dropped
    Ada     8 s   2,912 m      50     -50    190

    Rosa wins 22: 10 from you, 10 from Ada, 2 from Ivo.
    You win 40: 40 from Ada.
    """
}

test "a showdown points out a bluff that worked" {
  expect below_the_map(finished_flash([250, 0, 0, 0, 250], [:raise(9), :drop]))
    .ends_with("\nYou win 2: 2 from Rosa.\nRosa heard it first, but dropped out!")
}

test "two lookouts at the same distance get their stakes back" {
  var weather = random.new(1)
  loop {
    var flash = Flash(Betting([2, 0, 0, 0, 2], ante: 2, opener: 0), edit weather)
    while not flash.betting.is_over() { _ = flash.next_round() }
    end = flash.showdown()
    is_tie = valley.meters(0, end.strike) == valley.meters(4, end.strike)
    expect showdown(end).ends_with("A dead heat: every stake goes back.") == is_tie
    expect (end.chips == [2, 0, 0, 0, 2]) == is_tie
    if is_tie { return }
  }
}

// The results in the last showdown's table, as in "Ada +148, You -46", and then the lines below it.
fn last_payout(text: Str) -> Text {
  lines = text.lines()
  heading = lines.find_last_where(line => line.ends_with("result  chips")) else panic("no table")
  blocks = lines[heading + 1..].split_where(line => line.is_empty()).list()
  results = blocks[0].map(row => {
    cells = row.words().list()
    "{cells[0]} {cells[6]}"
  })

  "{results.join(", ")}\n{blocks[1].join("\n")}"
}

test "a lookout who wins a side pot has a line, even if they lost more than that" with scenarios {
  with_game(() => {
    expect last_payout(transcript("--seed 56", "call, call, call / call, call, quit")) == """
      Ada +148, You -46, Rosa -2, Cal -98, Ivo -2
      Ada wins 148: 72 from you, 72 from Cal, 2 from Ivo, 2 from Rosa.
      You win 26: 26 from Cal.
      Cal was bluffing.
      """
  })
}

test "three winners have three lines, nearest first" with scenarios {
  with_game(() => {
    text = transcript("--seed 10193", "all in / ".repeat(8) + "all in, quit")
    expect text.count("--- Showdown ---") == 9
    expect last_payout(text) == """
      Ivo +216, Ada -60, Cal -20, You -136
      Ivo wins 216: 72 from you, 72 from Ada, 72 from Cal.
      Ada wins 12: 6 from you, 6 from Cal.
      Cal wins 58: 58 from you.
      """
  })
}

// A winnings line, as a player would read it.
data Win { winner: Seat, taken_from: [Int; seats] }

fn seat_called(name: Str) -> Seat {
  valley.everyone.first_where(seat => names[seat].equals_no_case_ascii(name)) else panic("no one")
}

fn read_win(line: Str) -> Win {
  (head, some(tail)) = line.cut_text(": ") else panic("not a winnings line")
  [winner, "win" | "wins", total] = head.words().list() else panic("no winner")
  var taken_from = [0; seats]
  for part in tail.trim_suffix(".").split(',') {
    [amount, "from", payer] = part.words().list() else panic("no payer")
    chips = amount.to_int() else panic("no amount")
    expect chips > 0 and taken_from[seat_called(payer)] == 0
    taken_from[seat_called(payer)] = chips
  }

  expect total.to_int() == taken_from.sum()
  Win { winner: seat_called(winner), taken_from }
}

// Reads a printed showdown back, and compares it with the chips that were paid.
fn checked_wins(end: Showdown) -> List<Win> {
  blocks = showdown(end).lines().split_where(line => line.is_empty()).list()
  [map_and_table, below] = blocks else panic("there isn't one gap, above the winnings")
  wins = below
    .filter(line => not line.starts_with("A dead heat") and not line.ends_with("but dropped out!"))
    .map(line => read_win(line))
  expect below.has("A dead heat: every stake goes back.") == wins.is_empty()

  distances = wins.map(win => valley.squared_steps(valley.hills[win.winner], end.strike))
  expect distances.is_sorted()
  for seat, player in end.players {
    own = wins.filter(win => win.winner == seat)
    expect own.size <= 1
    for rival in 0..seats {
      expect own.sum(win => win.taken_from[rival]) == end.losses[rival][seat]
    }

    gain = own.sum(win => win.taken_from.sum()) - wins.sum(win => win.taken_from[seat])
    expect end.chips[seat] == player.chips + player.stake + gain
    rows = map_and_table.map(row => row.words().list()).filter(cells => cells[0] == names[seat])
    expect rows.size == if player.stake > 0 { 1 } else { 0 }
    for cells in rows {
      expect cells[6].to_int() == gain and cells[7].to_int() == end.chips[seat]
    }
  }

  wins
}

// Deals uneven stacks, some of them empty, and bets them wildly, so that side pots are common.
fn wild_showdown(edit rng: Rng) -> Showdown {
  var chips: [Chips; seats] = [0; seats]
  in_play = if rng.below(2) == 0 { pot.all_chips } else { 2 + rng.below(30) }
  cuts = ([0, in_play] + List.filled_by(seats - 1, _ => rng.below(in_play + 1))).sorted()
  for seat in 0..seats { chips[seat] = cuts[seat + 1] - cuts[seat] }

  var flash = Flash(Betting(chips, ante: 2, opener: rng.below(seats)), edit rng)
  bet_to_the_end(edit flash, view => match (rng.below(8), view.betting.raise_limits(view.seat)) {
    (0, _) => :drop
    (1, some((least, _))) => :raise(least)
    (2..=4, some((_, most))) => :raise(most)
    else => :call
  })

  flash.showdown()
}

test "the winnings lines account for every chip that changed hands, and no others" (seed: u32) {
  var rng = random.new(seed)
  _ = checked_wins(wild_showdown(edit rng))
}

test "the winnings lines are right in the rare showdowns too" {
  set_time_limit(120s)
  var rng = random.new(1), line_counts = Set<Int>(), gain_signs = Set<Int>(), split_pots = 0
  for _ in 0..1500 {
    end = wild_showdown(edit rng)
    winners = checked_wins(end).map(win => win.winner)
    line_counts.add(winners.size)
    for seat in winners { gain_signs.add(pot.net_gain(end.losses, seat).sign()) }
    if valley.nearest(winners, end.strike).size > 1 { split_pots += 1 }
  }

  // There were up to four winners, and winners who ended behind, level and ahead, and who tied.
  expect line_counts == Set.of([0, 1, 2, 3, 4]) and gain_signs == Set.of([-1, 0, 1])
  expect split_pots >= 5
}

test "equal chips share a place in the standings" {
  expect standings([100, 0, 250, 100, 50]) == """
    1.  Cal   250  +150
    2.  You   100     0
    2.  Ivo   100     0
    4.  Rosa   50   -50
    5.  Ada     0  -100
    """
}
