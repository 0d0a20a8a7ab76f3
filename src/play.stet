// Plays a storm, one flash after another, and prints it as it goes.
part conversation, proofs/play

import io
import random { Rng }
import system
import ./betting { Betting, Refusal }
import ./cast { you }
import ./chart
import ./commands { Query }
import ./doubt { Doubt }
import ./flash { Flash }
import ./game { Ending, FlashNumber, Game }
import ./help
import ./narration
import ./review { Review }
import ./rivals { Rival }
import ./tells { Tally }
import ./valley { Seat, seats }
import ./view { View }

// Each seat has its own whims, apart from the weather. If they were shared, one rival's would
// depend on how many another had drawn, and so on that one's count.
type Session {
  game: Game,
  whims: [Rng; seats],
  reviews: List<Review> = [],
  tally: Tally = Tally.empty(),
  has_quit: Bool = false,
}

fn Session.new(length: FlashNumber, seed: u64) -> Session {
  var whims = [random.new(seed); seats]
  for seat in 0..seats { whims[seat] = random.stream(seed, 1 + seat) }
  Session { game: Game(length, random.stream(seed, 0)), whims }
}

pub fn run(length: FlashNumber, seed: u64) {
  var session = Session(length, seed)
  session.play_storm()
  print_replay(length, seed)
}

fn print_replay(length: FlashNumber, seed: u64) {
  flashes = if length == game.usual_length { "" } else { " --flashes {length}" }
  Console.print("To play this storm again, use --seed {seed}{flashes}.")
}

// The seed gives away every strike, so a Session isn't told it.
fn Session.play_storm(edit self) {
  // No new game starts in mid-storm, so the chips and the weather carry on from flash to flash.
  claim never uses Game.new

  // Each further ante needs an answer of its own, given once the flash before it was over.
  claim before Session.wants_another(_) {
    Session.play_flash.calls.size == Game.next_flash.calls.size + 1
  }

  claim before Game.next_flash(_) {
    last Session.wants_another returned true
      and Session.wants_another.calls.size == Game.next_flash.calls.size + 1
  }

  Console.print("CLOSEST TO THE LIGHTNING\n\n{help.text}")
  @play_flash()
  while @game.ending(you) is none and not @has_quit and @wants_another() {
    @game.next_flash()
    @play_flash()
  }

  // No question follows the last showdown, so the player had no way to ask for these.
  if @game.ending(you) is not none and not @has_quit {
    Console.print("\n{@answer(:review(:latest))}\n\n{@answer(:tells)}")
  }

  Console.print("\n{farewell(@game.ending(you))}")
  Console.print(narration.standings(@game.flash.showdown().chips))
}

table farewell(ending: Ending?) -> Str {
  none                   => "You head down the hill, and leave the storm to the others."
  some(:broke)           => "You're out of chips, and it's a long, wet walk home."
  some(:took_everything) => "Every chip in the valley is yours!"
  some(:storm_passed)    => "The storm has passed."
}

// proofs/play.stet has what's claimed of the rivals' views, doubt and turns in a flash.
fn Session.play_flash(edit self) {
  // The strike at the showdown is the one from before the first bet.
  claim @game.flash.has_same_strike(old @game.flash) and @game.flash.has_same_hints(old @game.flash)
  claim if succeeds { @game.flash.betting.is_over() }

  doubt = Doubt.earned(@tally)
  @announce_flash(doubt)
  @play_rounds(doubt)
  @close_flash()
}

fn Session.announce_flash(self, doubt: Doubt?) {
  Console.print("\n=== Flash {@game.number} of {@game.length}, ante {@game.flash.betting.ante} ===")
  Console.print(narration.chips_in_hand(@game.flash.betting))
  if doubt is some(held) { Console.print(narration.doubt_line(held.limit)) }
  Console.print(narration.thunder(@your_view().count))
  @show_ring()
}

fn Session.play_rounds(edit self, doubt: Doubt?) {
  while not @game.flash.betting.is_over() {
    seat = @game.flash.betting.turn() else {
      @open_round()
      continue
    }

    if seat == you { @take_your_turn() } else { @take_rival_turn(doubt) }
    Console.print(narration.last_move(@game.flash.betting))
  }
}

fn Session.open_round(edit self) {
  hint = @game.next_round()
  betting = @game.flash.betting
  Console.print("\n{narration.hint_line(betting.round, hint)}")
  if betting.must_act(you) { @show_ring() }
}

fn Session.take_rival_turn(edit self, doubt: Doubt?) uses nothing {
  // The move that's played is the one that the rival decided on.
  claim before Betting.act(_, action) { last Rival.decide returned action }
  claim Betting.act.calls.size == 1 and Rival.decide.calls.size == 1

  // The rival's own whims are used up, and no other seat's are.
  claim any Rival.decide(_, view, _, left) returned _ { identical(left, @whims[view.seat]) }
  claim every seat in 0..seats {
    (old @game).flash.betting.turn() == seat or identical(@whims[seat], (old @whims)[seat])
  }

  seat = @game.flash.betting.turn() else panic("it's nobody's turn")
  rival = Rival.at(seat) else panic("it's the player's turn")
  action = rival.decide(@game.flash.view(seat), doubt, edit @whims[seat])
  @game.act(action) catch _ { panic("a rival broke the rules of betting") }
}

// Prints the showdown, and remembers the flash for the reviews and the tells.
fn Session.close_flash(edit self) {
  proved require @game.flash.betting.is_over()

  Console.print("\n--- Showdown ---\n{narration.showdown(@game.flash.showdown())}")
  latest = Tally(@game.flash)
  for seat in latest.bluffers() { Console.print(narration.bluffing(seat)) }
  @tally.add(latest)
  @reviews.push(Review(@game.number, @game.flash))
}
