import random
import ./betting { Action }
import ./flash { Flash }

test "each kind of move has its words" {
  var betting = Betting([100, 100, 100, 9, 100], ante: 2, opener: 0)
  for (action, words) in [
    (Action.call, "  You check."),
    (:raise(5), "  Ada bets 5."),
    (:raise(10), "  Cal raises by 10."),
    (:call, "  Ivo calls 7, all in!"),
    (:drop, "  Rosa drops out."),
    (:call, "  You call 15."),
  ] {
    betting.act(action)
    expect last_move(betting) == words
  }

  expect chips_in_hand(betting) == "Pot 52. Chips: You 83, Ada 93, Cal 83, Ivo 0, Rosa 98."
}

// Returns what's printed below the map, for a strike at (33, 23), nearest to Rosa and then to you.
fn report(chips: [Chips; seats], actions: [Action]) -> Text {
  var weather = random.new(3)
  var flash = Flash(Betting(chips, ante: 2, opener: 0), edit weather)
  for action in actions { flash.act(action) }
  while not flash.betting.is_over() { _ = flash.next_round() }
  showdown(flash.showdown()).lines()[20..].join("\n")
}

test "a showdown says who won what from whom, side pots included" {
  expect report([50, 240, 0, 200, 10], [:raise(48), :call, :drop, :call]) == """
          count  distance  staked  result  chips
    Rosa    4 s   1,280 m      10     +22     32
    You     6 s   1,969 m      50     +30     80
    Ivo     8 s   2,778 m       2      -2    198  dropped
    Ada     8 s   2,912 m      50     -50    190

    Rosa wins 22: 10 from you, 10 from Ada, 2 from Ivo.
    You win 40: 40 from Ada.
    """
}

test "a showdown points out a bluff that worked" {
  expect report([250, 0, 0, 0, 250], [:raise(9), :drop])
    .ends_with("\nYou win 2: 2 from Rosa.\nRosa heard it first, but dropped out!")
}

test "two lookouts at the same distance get their stakes back" {
  var weather = random.new(1)
  loop {
    var flash = Flash(Betting([2, 0, 0, 0, 2], ante: 2, opener: 0), edit weather)
    while not flash.betting.is_over() { _ = flash.next_round() }
    end = flash.showdown()
    is_tie = valley.meters(0, end.strike) == valley.meters(4, end.strike)
    expect showdown(end).ends_with("A dead heat: every stake goes back.") == is_tie
    expect (end.chips == [2, 0, 0, 0, 2]) == is_tie
    if is_tie { return }
  }
}

test "equal chips share a place in the standings" {
  expect standings([100, 0, 250, 100, 50]) == """
    1.  Cal   250  +150
    2.  You   100     0
    2.  Ivo   100     0
    4.  Rosa   50   -50
    5.  Ada     0  -100
    """
}
