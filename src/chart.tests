import random
import server/scenarios
import ./betting { Betting }
import ./fixtures { finished_flash }
import ./hints { Hint }
import ./transcripts { transcript, with_game }

test "the ring is cut by the hints, and leaves out a rival who dropped" {
  var betting = Betting([100; 5], ante: 2, opener: 3)
  betting.act(:drop)
  hint = Hint { question: :raining_at, landmark: :mill, answer: false }
  expect ring(View { seat: 0, count: 8, hints: [hint], betting }) == """
    +-------------------- north ---------------------+
    |       ................                         |  Your ring: 8 seconds
    |    ......................                      |
    |   ........................                     |          count  nearest
    | ...............C............                   |  # You       8      41%
    | ............................                   |  a Ada    7-14       7%
    |..........................I...                  |  c Cal    9-20       0%
    |..............................                  |  r Rosa   2-13      53%
    |...............1..............rrr               |
    |.............................. rrrr             |  Capitals are the hills.
    | ..................A........R     rrr           |  Each mark on the ring shows
    | ............................      rrr          |  who'd be nearest there.
    |   ........................         rrr         |
    |    ......................           rr         |  1 the mill
    |       ................ Y            rr         |  . ruled out by a hint
    |          aa.......                  #r         |
    |          ##                         ##         |
    |           ##                       ##          |
    |            ##                     ##           |
    +--|- 2 km --|-----------------------------------+
    """
}

test "wherever the strike was, the ring is drawn through it" {
  betting = Betting([100; 5], ante: 2, opener: 0)
  hint_count = each(0, 2)
  var weather = random.new(1)
  for place in valley.points {
    known = hints.draw(place, edit weather)[..hint_count]
    drawn = ring(View { seat: 0, count: valley.count(0, place), hints: known, betting })

    // A hill or a landmark may be drawn over it.
    expect drawn.lines()[1 + place.y / 2][1 + place.x] is not ' ' | '.'
  }
}

test "your hill can hide the whole ring, and the table still gives your share" with scenarios {
  with_game(() => {
    text = transcript("--seed 1080", "")
    expect text.contains("\nLightning! You count 0 seconds, and")
    drawn = text.lines().filter(line => line.starts_with("|"))[..rows]
    expect drawn.map(line => line[1..=valley.width].replace(" ", "")).join("") == "CIARY"
    expect drawn[3].ends_with("|  # You       0     100%")
  })
}

test "the showdown's thunder reaches the winner's hill" {
  flash = finished_flash([100; 5], [:drop, :drop, :drop, :drop])
  expect strike(flash.showdown()) == """
    +-------------------- north ---------------------+
    |                                                |  * the strike
    |                                                |
    |                                                |  ~ its thunder, on reaching
    |                C                               |    the nearest who stayed in:
    |                                                |    Rosa
    |                          I                     |
    |                                                |
    |                                                |
    |                              ~~~~~~~           |
    |                   A        R~       ~~         |
    |                           ~           ~        |
    |                           ~     *     ~        |
    |                           ~           ~        |
    |                        Y  ~~         ~~        |
    |                             ~~~~~~~~~          |
    |                                                |
    |                                                |
    |                                                |
    +--|- 2 km --|-----------------------------------+
    """
}
