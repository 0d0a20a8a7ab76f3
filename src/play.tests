import system { FakeStdin, FakeStdout }
import ./betting { Action, Move }
import ./flash { Turn }
import ./hints { Hint }
import ./odds
import ./outcomes { could_cost_more_than_a_call }
import ./pot { Chips }
import ./transcripts { replies, typing }
import ./valley { Count, Point }

// A Session for the tests of any file. Playing it takes typed lines, and returns what was printed.
pub type Storm { session: Session }

pub data Played { flash: Flash, printed: Text }

pub fn Storm.new(length: FlashNumber, seed: u64) -> Storm {
  Storm { session: Session(length, seed) }
}

pub fn Storm.play(edit self, typed: Str) -> Text {
  with Stdin = FakeStdin.new(typing(typed)), Stdout, Console = FakeStdout.new() {
    @session.play_storm()
    Stdout.out.utf8_lossy()
  }
}

pub fn Storm.play_flash(edit self, typed: Str) -> Played {
  with Stdin = FakeStdin.new(typing(typed)), Stdout, Console = FakeStdout.new() {
    @session.play_flash()
    Played { flash: @session.game.flash, printed: Stdout.out.utf8_lossy() }
  }
}

// Plays one more flash, in a copy of the storm that has other weather. The rivals keep their whims
// and what they've seen, so these flashes differ only in their strikes and hints.
pub fn Storm.play_flash_in(self, weather: Int, typed: Str) -> Played {
  game = Game(1, random.new(1 + weather))
  var storm = Storm { session: Session { ..@session, game, has_quit: false } }
  storm.play_flash(typed)
}

pub fn Storm.next_flash(edit self) { @session.game.next_flash() }

pub fn Storm.game(self) -> Game { @session.game }

pub fn Storm.whims(self) -> [Rng; seats] { @session.whims }

// The answer to a line such as "review 2" or "tells".
pub fn Storm.answer(self, line: Str) -> Text {
  review.answer(commands.parse_look_back(line) else panic("not a request"), @session.finished)
}

// A flash in which the player looks at the map and calls at each turn.
pub fn called_flash(weather: Int) -> Played {
  Storm(1, seed: 0).play_flash_in(weather, "map, call, ".repeat(20))
}

pub fn Played.lines_before_the_showdown(self) -> List<Text> {
  (text, rest) = @printed.cut_text("--- Showdown ---")
  expect rest is not none
  text.lines().map(line => copy line)
}

// All that a lookout may know at some moment of a flash.
data Knowledge { seat: Seat, count: Count, hints: List<Hint>, moves: List<Move> }

fn knowledge(flash: Flash, seat: Seat, hints_out: Int, moves_made: Int) -> Knowledge {
  Knowledge {
    seat,
    count: valley.count(seat, flash.showdown().strike),
    hints: flash.public_hints()[..hints_out],
    moves: flash.betting.moves[..moves_made],
  }
}

test "in flashes that a rival can't tell apart, they make the same move" {
  set_time_limit(120s)
  var earlier = Map<Knowledge, Action>(), comparisons = [0; seats]
  for weather in 0..600 {
    flash = called_flash(weather).flash
    for at, move in flash.betting.moves {
      if earlier.put(knowledge(flash, move.seat, move.round, at), move.action) is some(action) {
        expect move.action == action
        comparisons[move.seat] += 1
      }
    }
  }

  expect comparisons.all(times => times > 400)
}

test "in flashes that the player can't tell apart, the same lines are printed" {
  set_time_limit(120s)
  var earlier = Map<(Knowledge, Int), Text>(), late_comparisons = 0
  for weather in 0..600 {
    played = called_flash(weather)
    var hints_out = 0, moves_made = 0
    for at, line in played.lines_before_the_showdown() {
      if line.starts_with("Hint ") { hints_out += 1 }
      if line.starts_with("  ") { moves_made += 1 }
      known = knowledge(played.flash, you, hints_out, moves_made)
      if earlier.put((known, at), line) is some(other) {
        expect line == other
        if hints_out == 2 { late_comparisons += 1 }
      }
    }
  }

  expect late_comparisons > 100
}

test "the player is told their own count and the real hints, and shown their own ring" (
  weather: u32,
) {
  played = called_flash(weather)
  flash = played.flash
  strike = flash.showdown().strike
  seconds = valley.count(you, strike).with_noun("second", "seconds")
  lines = played.lines_before_the_showdown()
  expect lines.count(line => line.starts_with("Lightning! You count {seconds},")) == 1
  known = flash.public_hints()
  expect lines.filter(line => line.starts_with("Hint "))
    == List.filled_by(known.size, at => "Hint {at + 1}: {known[at].wording()}")

  var maps = 0
  for at, line in lines {
    if not line.contains("- north -") { continue }
    maps += 1
    expect lines[at + 1].ends_with("Your ring: {seconds}")
    expect lines[at + 1 + strike.y / 2][1 + strike.x] is not ' ' | '.'
  }

  // There's one at the start and one for each `map`, and one with each hint if the player can bet.
  turns = flash.betting.moves.filter(move => move.seat == you)
  expect maps
    == 1 + turns.size + Set.of(turns.map(move => move.round).filter(round => round > 0)).size
}

test "a flash ends with its whole showdown, printed once, and then its bluffers" (weather: u32) {
  Played { flash, printed } = called_flash(weather)
  bluffers = Review(1, flash).bluffers().map(seat => "{narration.bluffing(seat)}\n").join("")
  expect printed.cut_text("--- Showdown ---\n").1
    == "{narration.showdown(flash.showdown())}\n{bluffers}"
}

// Everyone drops out of each flash. Returns where its strikes were.
fn strikes(take game: Game) -> List<Point> {
  var places = List<Point>()
  loop {
    while not game.flash.betting.is_over() { game.act(:drop) }
    places.push(game.flash.showdown().strike)
    if game.number == game.length { return places }
    game.next_flash()
  }
}

// Two sets of random numbers would deal the same storm if they were the same.
test "the weather and each seat have random numbers of their own" (seed: u64) {
  session = Session(4, seed)
  storms = session.whims.map(whims => strikes(Game(4, whims))) + [strikes(session.game)]
  expect Set.of(storms).size == seats + 1
}

test "each bit of the seed changes the storm" (seed: u64) {
  seeds = [seed] + List.filled_by(64, bit => seed ^ (u64(1) << bit))
  expect Set.of(seeds.map(other => strikes(Session(6, other).game))).size == seeds.size
}

test "quitting ends the storm, in a flash or after it, whatever is typed next" {
  var storm = Storm(5, seed: 7)
  _ = storm.play(each("", "drop, ") + each("quit", "q") + " / drop".repeat(20))
  expect storm.game().number == 1
}

fn last_lines(reason: Str, chips: [Chips; seats]) -> Text {
  "\n{reason}\n{narration.standings(chips)}\n"
}

const broke = "You're out of chips, and it's a long, wet walk home."

test "the storm ends after its last flash, or when the player is broke, with the real standings" {
  var early_ends = 0
  for seed in 0..20 {
    var storm = Storm(6, u64(seed))
    printed = storm.play("all in / ".repeat(100))
    game = storm.game()
    chips = game.flash.showdown().chips
    expect game.number == 6 or chips[you] == 0
    reason = if chips[you] == 0 { broke } else { "The storm has passed." }
    expect printed.ends_with(last_lines(reason, chips))
    if game.number < 6 { early_ends += 1 }
  }

  expect 0 < early_ends < 20
}

// The rivals are too careful to lose everything at once, so their bets are made for them.
test "the storm ends when the player has every chip" {
  var storm = Storm(6, seed: 0)  // The first strike is nearest to the player.
  for action in [Action.raise(98), :call, :call, :call, :call] { storm.session.game.act(action) }
  printed = storm.play(" / ".repeat(5))
  expect storm.game().number == 1
  expect printed.ends_with(last_lines("Every chip in the valley is yours!", [500, 0, 0, 0, 0]))
  expect printed.contains("\n\n--- Flash 1 in review ---\n")
}

test "each prompt gives the pot and the price of the player's own turn" (weather: u32) {
  played = called_flash(weather)
  turns = played.flash.betting.moves.filter(move => move.seat == you)
  prompts = played.lines_before_the_showdown().filter(line => line.contains("Your move:"))

  // Each turn has one prompt for `map`, and one for `call`.
  expect prompts.size == 2 * turns.size
  var chips = 98
  for at, turn in turns {
    price = if turn.owed == 0 { "" } else { ", {turn.owed} to call" }
    expect prompts[2 * at].starts_with("Pot {turn.pot}, you have {chips}{price}. ")
    chips -= turn.owed
  }
}

const move_lines: List<Text> = ["call", "call", "call", "drop", "bet 6", "raise 30", "all in", ""]

// Enough lines for a short storm. Some will be refused, and a blank line follows each of them.
fn drawn_lines(seed: u64) -> List<Text> {
  var rng = random.new(seed)
  List.filled_by(40, _ => copy move_lines[rng.below(move_lines.size)]).flat_map(line => [line, ""])
}

test "with or without asking, the same moves play the same game, word for word" (seed: u64) {
  set_time_limit(120s)
  request = each("odds", "review", "review 1", "review x", "tells")
  lines = drawn_lines(seed)
  var quiet = Storm(2, seed), curious = Storm(2, seed)
  plain = replies(quiet.play(lines.map(line => "{line}, ").join("") + "quit"))
  asked =
    replies(curious.play(lines.map(line => "{request}, {line}, ").join("") + "{request}, quit"))
  expect asked.size == 2 * plain.size - 1
  for at, reply in plain { expect asked[2 * at] == reply }
}

test "in flashes that the player can't tell apart, asking gets the same answers" {
  set_time_limit(120s)
  var earlier = Map<Knowledge, Text>(), late_comparisons = 0
  var start = Storm(2, seed: 7)
  _ = start.play("drop, quit")
  for weather in 0..600 {
    // The first flash is always the same one, and the second has other weather each time.
    Played { flash, printed } =
      start.play_flash_in(weather, "odds, review, review 2, tells, call, ".repeat(20))
    pieces = replies(printed)
    var turns = 0
    for at, move in flash.betting.moves {
      if move.seat != you { continue }
      told = pieces[5 * turns + 1..5 * turns + 5].join("")
      turns += 1
      if earlier.put(knowledge(flash, you, move.round, at), told) is some(other) {
        expect told == other
        if move.round == 2 { late_comparisons += 1 }
      }
    }
  }

  expect late_comparisons > 5
}

// A line of a review, as a player would read it.
data Noted { words: Text, seat: Seat, count: Text, chance: Text, is_bluff: Bool }

fn read_noted(line: Str) -> Noted? {
  (words, rest) = line.cut_text(" (")
  notes = (try rest).trim_suffix(")").split(',').map(note => note.trim())
  seat = valley.everyone.first_where(at => words.starts_with("  {cast.names[at]} "))
  Noted {
    words,
    seat: seat else panic("nobody made this move"),
    count: notes[0],
    chance: notes[1],
    is_bluff: notes[2..] == ["a bluff"],
  }
}

// The N of "You bet N" or "You raise by N".
fn printed_size(line: Str) -> Int {
  numbers = line.words().filter_map(word => word.trim_chars(ascii_set(".,")).to_int())
  numbers[0]
}

// Plays a review's move again, and returns it with what its maker knew.
fn Noted.replay(self, edit game: Game) -> Turn {
  view = game.flash.view(@seat)
  game.act(match @words.words().list()[1].trim_suffix("s") {
    "bet" | "raise" => :raise(printed_size(@words))
    "drop" => :drop
    else => :call
  })

  Turn { move: game.flash.betting.moves.last() else panic("no move"), view }
}

// A review has the lines that were printed in play, and the player's chances are what `odds` said.
fn check_against_play(review_lines: [Str], play: Str) {
  var lines = List<Str>(), chances = List<Text>(), by_bets = ""
  for line in play.lines() {
    if line.starts_with("You ") and line.ends_with("%") { by_bets = line.words().last() else "" }
    if line.starts_with("  You ") { chances.push(by_bets) }
    if line.starts_with("Hint ") or (line.starts_with("  ") and not line.ends_with("by bets")) {
      lines.push(line)
    }
  }

  expect review_lines.map(line => line.cut_text(" (").0) == lines
  noted = review_lines.filter_map(line => read_noted(line))
  expect noted.size == lines.count(line => not line.starts_with("Hint "))
  expect noted.filter(move => move.seat == you).map(move => move.chance) == chances
}

// Checks each count against the showdown's table, and each bluff against the printed chance and the
// pot of a game that replays the moves. Adds the flash to the tells, and returns the lines that
// should name its bluffers.
fn check_against_showdown(
  review_lines: [Str],
  end: Str,
  edit replayed: Game,
  edit tells: [[Int; 4]; seats],
) -> Text {
  rows = end.lines().filter(line => line.contains(" m  "))
  var lookouts = rows.size, has_bet = false, has_bluffed = [false; seats]
  for line in review_lines {
    move = read_noted(line) else {
      _ = replayed.next_round()
      has_bet = false
      continue
    }

    expect rows.any(
      row => row.words().list()[..3].join(" ") == "{cast.names[move.seat]} {move.count}"
    )
    is_bet = move.words.contains(" bet") or move.words.contains(" raise")
    is_drop = move.words.contains(" drop")
    number = move.chance.trim_chars(ascii_set("<>%")).to_int() else panic("no chance")
    turn = move.replay(edit replayed)
    expect move.is_bluff
      == (is_bet and number * lookouts < 100 and could_cost_more_than_a_call(turn))
    for column, counts in [is_bet, move.is_bluff, has_bet, has_bet and is_drop] {
      if counts { tells[move.seat][column] += 1 }
    }

    if move.is_bluff { has_bluffed[move.seat] = true }
    if is_bet { has_bet = true }
    if is_drop { lookouts -= 1 }
  }

  named = valley.everyone.filter(seat => has_bluffed[seat])
  named
    .map(seat => if seat == you {
      "\nYou were bluffing."
    } else {
      "\n{cast.names[seat]} was bluffing."
    })
    .join("")
}

test "the reviews, the bluffers and the tells agree with what was printed in play" {
  set_time_limit(120s)
  var flashes = 0, bluffs = 0
  for seed in 0..200 {
    typed = drawn_lines(u64(seed)).map(line => "odds, {line}, ").join("") + "odds, quit"
    var storm = Storm(6, u64(seed))
    var tells = [[0; 4]; seats], replayed = storm.game()
    text = storm.play(typed)
    for at, printed in text.split_text("\n=== Flash ").list()[1..] {
      (play, some(rest)) = printed.cut_text("--- Showdown ---\n") else panic("no showdown")
      [results, winnings, ..] = rest.split_text("\n\n").list() else panic("no winnings")
      report = storm.answer("review {at + 1}")
      expect report.lines()[0] == "--- Flash {at + 1} in review ---"
      check_against_play(report.lines()[1..], play)
      if at > 0 { replayed.next_flash() }
      named = check_against_showdown(report.lines()[1..], results, edit replayed, edit tells)
      expect winnings.ends_with(named) and winnings.count("bluffing") == named.count("bluffing")
      flashes += 1
    }

    for seat, row in storm.answer("tells").lines()[1..] {
      expect row.words().list()[1..].map(cell => cell.to_int() else panic("no number"))
        == tells[seat]
    }

    bluffs += tells.sum(row => row[1])
  }

  expect flashes > 500 and bluffs > 200
}

// The move that a rival would have made without doubt, unless half of their usual return now
// makes a call of the player's bet worth it. Only a bet of up to `limit` chips is doubted.
fn modeled_move(view: View, limit: Int, edit whims: Rng) -> Action {
  rival = cast.rival_at(view.seat) else panic("it's the player's turn")
  usual = rival.decide(view, none, edit whims)
  var is_doubted = false
  for move in view.betting.moves {
    if move.action is :raise(size) { is_doubted = move.seat == you and size <= limit }
  }

  if usual is not :drop or not is_doubted { return usual }
  (price, payout) = (F64(view.betting.owed(view.seat)), odds.weigh(view).call)
  needed = [0.5, 0.45, 0.6, 0.3][view.seat - 1]
  if payout.most >= price and payout.expected >= needed * price { :call } else { :drop }
}

test "doubt follows the bluffs in the reviews so far, and the rivals move as a model of it does" {
  set_time_limit(120s)

  // The player always bets 6, or picks sizes that fall under, on and just over the limits.
  sizes: List<Int> = each([6], [2, 3, 4, 5, 6, 7, 8, 9, 12, 13])
  var starts = 0, ends = 0, returns = 0
  for seed in 0..60 {
    var storm = Storm(15, u64(seed)), rng = random.new(seed)
    var bets = 0, bluffs = 0, largest_bluff = 0, history: List<Bool> = [false]
    loop {
      is_doubted = bluffs >= 2 and F64(bluffs) / F64(bets) > 1.0 / 3.0
      history.push(is_doubted)
      limit = if is_doubted { 2 * largest_bluff } else { 0 }

      // While they're doubted, the player mostly bets on a low count, so that it can wear off.
      game = storm.game()
      is_betting = not is_doubted or game.flash.view(you).count <= 5 or game.number % 5 == 0
      three_bets = List.filled_by(3, _ => "bet {sizes[rng.below(sizes.size)]}, ").join("")
      typed = if is_betting { "{three_bets}drop, " } else { "check, drop, " }
      var whims = storm.whims()
      Played { flash, printed } = storm.play_flash(typed.repeat(30))
      expect printed.count("doubt") == if is_doubted { 1 } else { 0 }
      expect printed.contains("\nYour rivals doubt your bets of up to {limit} chips.\n")
        == is_doubted
      for turn in flash.turns() {
        if turn.move.seat == you { continue }
        expect turn.move.action == modeled_move(turn.view, limit, edit whims[turn.move.seat])
      }

      report = storm.answer("review")
      own = report.lines().filter(line => line.starts_with("  You "))
      bets += own.count(line => line.contains(" bet ") or line.contains(" raise "))
      for line in own {
        if not line.ends_with("a bluff)") { continue }
        bluffs += 1
        largest_bluff = max(largest_bluff, printed_size(line))
      }

      if storm.game().ending(you) is not none { break }
      storm.next_flash()
    }

    history.dedup()
    if history.size > 1 { starts += 1 }
    if history.size > 2 { ends += 1 }
    if history.size > 3 { returns += 1 }
  }

  expect starts > 20 and ends > 5 and returns > 0
}

// One more bluff would bring doubt on. If it counted at once, it would give the player's count
// away.
test "a rival's answer to a bet doesn't depend on whether it's a bluff" {
  set_time_limit(120s)
  var start = Storm(2, seed: 574)
  _ = start.play("bet 2, drop, quit")
  expect start.answer("tells").lines()[1].words().list()[..3] == ["You", "1", "1"]
  var earlier = Map<Knowledge, (Action, Bool)>(), comparisons = 0
  for weather in 0..600 {
    flash = start.play_flash_in(weather, "bet 2, drop, ".repeat(2)).flash
    has_bluffed = Review(1, flash).bluffers().has(you)
    for at, move in flash.betting.moves {
      if move.seat == you { continue }
      known = knowledge(flash, move.seat, move.round, at)
      if earlier.put(known, (move.action, has_bluffed)) is some((action, had_bluffed)) {
        expect move.action == action
        if move.owed > 0 and has_bluffed != had_bluffed { comparisons += 1 }
      }
    }
  }

  expect comparisons > 100
}
