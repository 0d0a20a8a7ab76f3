// A storm: one flash after another, with each lookout's chips carried between them.
import random { Rng }
import ./betting { Action, Betting }
import ./flash { Flash }
import ./hints { Hint }
import ./pot { Chips, all_chips, starting_chips }
import ./valley { Seat, seats }

pub type FlashNumber = Int where it >= 1

pub const usual_length: FlashNumber = 15

pub type Game {
  pub readonly flash: Flash,
  pub readonly number: FlashNumber = 1,
  pub readonly length: FlashNumber,
  weather: Rng,  // Only strikes and hints come from this, so no choice of a lookout's affects them.
}
  // Every chip is always in someone's hand or in the pot.
  claim @flash.betting.players.sum(player => player.chips + player.stake) == all_chips
  // The strike only changes when the betting on it is over.
  claim every method {
    @flash.has_same_strike(old @flash) or (old @flash).betting.is_over()
  }
  // Only dealing uses up the weather.
  claim every method except [next_flash] { identical(@weather, old @weather) }

pub fn Game.new(length: FlashNumber, take weather: Rng) -> Game {
  claim every player in result.flash.betting.players {
    player.chips + player.stake == starting_chips
  }

  claim any Flash.new(_, left) returned _ { identical(left, result.weather) }

  flash = deal(1, [starting_chips; seats], edit weather)
  Game { flash, length, weather }
}

fn deal(number: FlashNumber, chips: [Chips; seats], edit weather: Rng) -> Flash {
  Flash(Betting(chips, ante(number), opener: number % seats), edit weather)
}

// The ante goes up each time that everyone has opened once, until it would put anyone all in.
fn ante(number: FlashNumber) -> Chips { min(2 * number.ceil_div(seats), all_chips) }

pub fn Game.act(edit self, action: Action) { @flash.act(action) }

pub fn Game.next_round(edit self) -> Hint { @flash.next_round() }

pub fn Game.next_flash(edit self) {
  proved require @flash.betting.is_over() and @number < @length
  claim every seat, player in @flash.betting.players {
    player.chips + player.stake == (old @flash).showdown().chips[seat]
  }

  // The deal goes on from where the last one left the weather, and the next goes on from this one.
  claim before Flash.new(_, weather) { identical(weather, old @weather) }
  claim any Flash.new(_, weather) returned dealt {
    identical(dealt, @flash) and identical(weather, @weather)
  }

  @number += 1
  @flash = deal(@number, @flash.showdown().chips, edit @weather)
}

// The same weather brings the same strike and hints, and leaves the same weather for the next
// flash, whatever chips the lookouts have won or lost. Nothing calls this: it's here to be proved.
pub fn deal_ignores_chips(
  weather: Rng,
  number: FlashNumber,
  chips: [Chips; seats],
  other_chips: [Chips; seats],
) -> ProofOnly<Bool> {
  claim result

  var first = copy weather, second = copy weather
  (a, b) = (deal(number, chips, edit first), deal(number, other_chips, edit second))
  proof_only(a.has_same_strike(b) and a.has_same_hints(b) and identical(first, second))
}

pub type Ending = broke | took_everything | storm_passed

// Returns why this showdown is a lookout's last, or none if they can play on.
pub fn Game.ending(self, seat: Seat) -> Ending? {
  require @flash.betting.is_over()
  proved require @flash.betting.is_over()

  // A lookout plays on for as long as there are flashes left, and chips both to stake and to win.
  claim (result is none) == (@number < @length and 0 < @flash.showdown().chips[seat] < all_chips)

  chips = @flash.showdown().chips[seat]
  if chips == 0 { return :broke }
  if chips == all_chips { return :took_everything }
  if @number >= @length { :storm_passed } else { none }
}
