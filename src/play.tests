import system { FakeStdin, FakeStdout }
import server/scenarios
import ./betting { Action }
import ./pot { Chips }
import ./transcripts { transcript, typing, with_game }
import ./valley { Point }

// A Session for the tests of any file. Playing it takes typed lines, and returns what was printed.
pub type Storm { session: Session }

pub data Played { flash: Flash, printed: Text }

pub fn Storm.new(length: FlashNumber, seed: u64) -> Storm {
  Storm { session: Session(length, seed) }
}

pub fn Storm.play(edit self, typed: Str) -> Text {
  with Stdin = FakeStdin.new(typing(typed)), Stdout, Console = FakeStdout.new() {
    @session.play_storm()
    Stdout.out.utf8_lossy()
  }
}

pub fn Storm.play_flash(edit self, typed: Str) -> Played {
  with Stdin = FakeStdin.new(typing(typed)), Stdout, Console = FakeStdout.new() {
    @session.play_flash()
    Played { flash: @session.game.flash, printed: Stdout.out.utf8_lossy() }
  }
}

// Plays one more flash, in a copy of the storm that has other weather. The rivals keep their whims
// and what they've seen, so these flashes differ only in their strikes and hints.
pub fn Storm.play_flash_in(self, weather: Int, typed: Str) -> Played {
  game = Game(1, random.new(1 + weather))
  var storm = Storm { session: Session { ..@session, game, has_quit: false } }
  storm.play_flash(typed)
}

pub fn Storm.next_flash(edit self) { @session.game.next_flash() }

pub fn Storm.game(self) -> Game { @session.game }

pub fn Storm.whims(self) -> [Rng; seats] { @session.whims }

// The answer to a line such as "review 2" or "tells".
pub fn Storm.answer(self, line: Str) -> Text {
  :query(query) = commands.parse_between_flashes(line) else panic("not a query")
  @session.answer(query)
}

// A flash in which the player looks at the map and calls at each turn.
pub fn called_flash(weather: Int) -> Played {
  Storm(1, seed: 0).play_flash_in(weather, "map, call, ".repeat(20))
}

pub fn Played.lines_before_the_showdown(self) -> List<Text> {
  (text, rest) = @printed.cut_text("--- Showdown ---")
  expect rest is not none
  text.lines().map(line => copy line)
}

// Everyone drops out of each flash. Returns where its strikes were.
fn strikes(take game: Game) -> List<Point> {
  var places = List<Point>()
  loop {
    while not game.flash.betting.is_over() { game.act(:drop) }
    places.push(game.flash.showdown().strike)
    if game.number == game.length { return places }
    game.next_flash()
  }
}

fn last_lines(reason: Str, chips: [Chips; seats]) -> Text {
  "\n{reason}\n{narration.standings(chips)}\n"
}

const broke = "You're out of chips, and it's a long, wet walk home."

// The random numbers

// Two sets of random numbers would deal the same storm if they were the same.
test "the weather and each seat have random numbers of their own" (seed: u64) {
  session = Session(4, seed)
  storms = session.whims.map(whims => strikes(Game(4, whims))) + [strikes(session.game)]
  expect Set.of(storms).size == seats + 1
}

test "each bit of the seed changes the storm" (seed: u64) {
  seeds = [seed] + List.filled_by(64, bit => seed ^ (u64(1) << bit))
  expect Set.of(seeds.map(other => strikes(Session(6, other).game))).size == seeds.size
}

// What a flash prints

test "the player is told their own count and the real hints, and shown their own ring" (
  weather: u32,
) {
  played = called_flash(weather)
  flash = played.flash
  strike = flash.showdown().strike
  seconds = valley.count(you, strike).with_noun("second", "seconds")
  lines = played.lines_before_the_showdown()
  expect lines.count(line => line.starts_with("Lightning! You count {seconds},")) == 1
  known = flash.public_hints()
  expect lines.filter(line => line.starts_with("Hint "))
    == List.filled_by(known.size, at => "Hint {at + 1}: {known[at].wording()}")

  var maps = 0
  for at, line in lines {
    if not line.contains("- north -") { continue }
    maps += 1
    expect lines[at + 1].ends_with("Your ring: {seconds}")
    expect lines[at + 1 + strike.y / 2][1 + strike.x] is not ' ' | '.'
  }

  // There's one at the start and one for each `map`, and one with each hint if the player can bet.
  turns = flash.betting.moves.filter(move => move.seat == you)
  expect maps
    == 1 + turns.size + Set.of(turns.map(move => move.round).filter(round => round > 0)).size
}

test "the count that you're told is the one that the showdown gives you" with scenarios {
  with_game(() => {
    lines = transcript("--seed 7", "drop / ".repeat(15)).lines()
    told = lines.filter(line => line.starts_with("Lightning!"))
    shown = lines.filter(line => line.starts_with("You  ") and line.contains(" s "))
    expect told.size == 15 and shown.size == 15
    for at, line in told { expect line.words().get(3) == shown[at].words().get(1) }
  })
}

test "a flash ends with its whole showdown, printed once, and then its bluffers" (weather: u32) {
  Played { flash, printed } = called_flash(weather)
  bluffers = Tally(flash).bluffers().map(seat => "{narration.bluffing(seat)}\n").join("")
  expect printed.cut_text("--- Showdown ---\n").1
    == "{narration.showdown(flash.showdown())}\n{bluffers}"
}

// How a storm ends

test "the storm ends after its last flash, or when the player is broke, with the real standings" {
  var early_ends = 0
  for seed in 0..20 {
    var storm = Storm(6, u64(seed))
    printed = storm.play("all in / ".repeat(100))
    game = storm.game()
    chips = game.flash.showdown().chips
    expect game.number == 6 or chips[you] == 0
    reason = if chips[you] == 0 { broke } else { "The storm has passed." }
    expect printed.ends_with(last_lines(reason, chips))
    if game.number < 6 { early_ends += 1 }
  }

  expect 0 < early_ends < 20
}

// The rivals are too careful to lose everything at once, so their bets are made for them.
test "the storm ends when the player has every chip" {
  var storm = Storm(6, seed: 0)  // The first strike is nearest to the player.
  for action in [Action.raise(98), :call, :call, :call, :call] { storm.session.game.act(action) }
  printed = storm.play(" / ".repeat(5))
  expect storm.game().number == 1
  expect printed.ends_with(last_lines("Every chip in the valley is yours!", [500, 0, 0, 0, 0]))
  expect printed.contains("\n\n--- Flash 1 in review ---\n")
}

test "quitting in the last flash still lets the storm pass" with scenarios {
  with_game(() => {
    text = transcript("--seed 7 --flashes 1", "quit")
    expect text.contains("--- Showdown ---") and text.contains("\nThe storm has passed.\n")
    expect not text.contains("in review") and not text.contains("faced  dropped")
  })
}

test "losing the last chip to the last ante is going broke" with scenarios {
  with_game(() => {
    text = transcript("--seed 10 --flashes 2", "bet 2, raise 85, call /")
    last_flash = text.cut_text("=== Flash 2 of 2, ante 2 ===\n").1 else panic("no second flash")
    expect last_flash.starts_with("""
      Pot 10. Chips: You 0, Ada 96, Cal 96, Ivo 96, Rosa 202.
      Your rivals doubt your bets of up to 170 chips.
      """)
    expect not last_flash.contains("Your move") and last_flash.contains("\n{broke}\n")
  })
}
