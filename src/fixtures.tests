// Helpers that set up a view or a flash for a test, or bet one to its end.
import random
import ./betting { Action, Betting }
import ./flash { Flash }
import ./game { Game }
import ./pot { Chips }
import ./valley { Count, Seat, seats }
import ./view { View }

// The view of seat 0, which is last to act.
pub fn view_after(count: Count, actions: [Action]) -> View {
  var betting = Betting([100; seats], ante: 2, opener: 1)
  for action in actions { betting.act(action) }
  View { seat: 0, count, hints: [], betting }
}

// A flash that these actions finish. You open, and the strike is at (33, 23), nearest to Rosa and
// then to you.
pub fn finished_flash(chips: [Chips; seats], actions: [Action]) -> Flash {
  var weather = random.new(3)
  var flash = Flash(Betting(chips, ante: 2, opener: 0), edit weather)
  for action in actions { flash.act(action) }
  bet_to_the_end(edit flash, _ => panic("the actions don't finish the flash"))
  flash
}

// A flash, either by itself or in a game.
pub trait Playable {
  in_play(self) -> Flash
  play(edit self, action: Action) fails betting.Refusal
  open_round(edit self)
}

pub Flash is Playable {
  fn in_play(self) -> Flash { self }
  fn play(edit self, action: Action) { @act(action) }
  fn open_round(edit self) { _ = @next_round() }
}

pub Game is Playable {
  fn in_play(self) -> Flash { @flash }
  fn play(edit self, action: Action) { @act(action) }
  fn open_round(edit self) { _ = @next_round() }
}

// Plays what `choose` picks from the view on each turn. Stops and fails if an action is refused.
pub fn bet_to_the_end(edit playable: any Playable, choose: fn(View) -> Action) {
  loop {
    flash = playable.in_play()
    if flash.betting.is_over() { return }
    if flash.betting.turn() is some(seat) {
      playable.play(choose(flash.view(seat)))
    } else {
      playable.open_round()
    }
  }
}
