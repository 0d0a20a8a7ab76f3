import server/scenarios
import ./fixtures { finished_flash }
import ./transcripts { answers, rows_of, with_game }

test "the tells have everyone's row, and leave out a drop with nothing to call" {
  flash = finished_flash([100, 100, 0, 100, 100], [:drop, :raise(10), :drop, :raise(10), :drop])
  var tally = Tally.empty()
  for _ in 0..2 { tally.add(Tally(flash)) }
  expect tally.report() == """
          bets  bluffs  faced  dropped
    You      0       0      0        0
    Ada      2       0      2        2
    Cal      0       0      0        0
    Ivo      0       0      2        2
    Rosa     2       0      2        0
    """
}

test "the tells only count the flashes that are finished" with scenarios {
  with_game(() => {
    typed = "call, call, call, tells / call, tells, call, tells, quit"
    shown = answers("tells", "--seed 56", typed)
    expect rows_of(shown[0]) == "You 0 0 3 0, Ada 2 0 1 1, Cal 0 0 1 1, Ivo 0 0 1 1, Rosa 1 0 2 0"
    expect shown[1] == shown[0]
    expect shown[2] == """
            bets  bluffs  faced  dropped
      You      0       0      5        0
      Ada      3       0      3        1
      Cal      2       1      2        1
      Ivo      0       0      2        2
      Rosa     1       0      3        1
      """
  })
}
