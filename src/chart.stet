// Draws the valley, with a key beside it. A character is about twice as tall as it's wide, so each
// one covers two places, one above the other, and rings come out round.
import unicode
import ./cast { names }
import ./flash { Showdown }
import ./odds
import ./percent
import ./valley { Point, Seat }
import ./view { View }

const rows = valley.height / 2

type Canvas { cells: [[u8; valley.width]; rows] = [[' '; valley.width]; rows] }

fn Canvas.mark(edit self, place: Point, symbol: u8) { @cells[place.y / 2][place.x] = symbol }

fn Canvas.mark_hills(edit self) {
  for seat, hill in valley.hills { @mark(hill, names[seat][0]) }
}

fn Canvas.framed(self, key: Str) -> Text {
  side = "-".repeat((valley.width - " north ".size) / 2)
  notes = key.lines()
  var text = "+{side} north -{side}+\n"
  for row, cells in @cells {
    text.add("|{cells.utf8_lossy()}|")
    if notes.get(row) is some(note) and not note.is_empty() { text.add("  {note}") }
    text.add("\n")
  }

  // The scale is ten steps long, from bar to bar.
  scale = "--|- 2 km --|".pad_end(valley.width, '-')
  text + "+{scale}+"
}

// Shows a lookout's ring, marked at each place with whoever would win if the strike was there.
pub fn ring(view: View) -> Text {
  var canvas = Canvas {}
  for place in valley.points {
    if not view.hints.all(hint => hint.allows(place)) { canvas.mark(place, '.') }
  }

  for place in view.ring() {
    for seat in valley.nearest(view.betting.still_in(), place) {
      canvas.mark(place, ring_symbol(view, seat))
    }
  }

  var key = "Your ring: {view.count.with_noun("second", "seconds")}\n\n{ring_table(view)}\n"
  key.add("Capitals are the hills.\nEach mark on the ring shows\nwho'd be nearest there.\n\n")
  for at, hint in view.hints {
    canvas.mark(Point { x: hint.landmark.x, y: hint.landmark.y }, '1' + u8(at))
    key.add("{at + 1} the {hint.landmark.name}\n")
  }

  if not view.hints.is_empty() { key.add(". ruled out by a hint") }
  canvas.mark_hills()
  canvas.framed(key)
}

fn ring_symbol(view: View, seat: Seat) -> u8 {
  if seat == view.seat { '#' } else { names[seat][0].lower_ascii() }
}

// For each lookout who's in, what they could have counted and how much of the ring they'd win.
fn ring_table(view: View) -> Text {
  places = view.ring()
  still_in = view.betting.still_in()
  var lines: List<List<Text>> = [["", "count", "nearest"]]
  for seat in still_in {
    counts = places.map(place => valley.count(seat, place)).sorted()
    (low, high) = (counts[0], counts[counts.size - 1])
    lines.push([
      "{Char(ring_symbol(view, seat))} {names[seat]}",
      if low == high { "{low}" } else { "{low}-{high}" },
      percent.text(share_of_ring(seat, still_in, places)),
    ])
  }

  unicode.format_table(lines, [:left, :right, :right])
}

fn share_of_ring(seat: Seat, still_in: [Seat], places: [Point]) -> F64 {
  var won = 0.0
  for place in places { won += valley.share(seat, still_in, place) }
  won / F64(places.size)
}

// Sets the map's percentages beside those that weigh the bets, and says what a call is worth.
pub fn odds_table(view: View) -> Text {
  places = view.ring()
  still_in = view.betting.still_in()
  chances = odds.chances(view)
  var lines: List<List<Text>> = [["", "by map", "by bets"]]
  for seat in still_in {
    by_map = share_of_ring(seat, still_in, places)
    lines.push([names[seat], percent.text(by_map), percent.text(chances[seat])])
  }

  text = unicode.format_table(lines, [:left, :right, :right]).trim_end()
  owed = view.betting.owed(view.seat)
  if owed == 0 { return text }
  "{text}\nCalling {owed} brings back {odds.weigh(view).call.expected.to_fixed(1)} on average."
}

// Shows the strike, and how far its thunder had spread when the winner heard it.
pub fn strike(showdown: Showdown) -> Text {
  still_in = valley.everyone.filter(seat => showdown.players[seat].is_in)
  winners = valley.nearest(still_in, showdown.strike)
  radius = F64(valley.squared_steps_from(winners[0], showdown.strike)).sqrt()
  var canvas = Canvas {}
  for place in valley.points {
    distance = F64(valley.squared_steps(place, showdown.strike)).sqrt()
    if (distance - radius).abs() < 0.5 { canvas.mark(place, '~') }
  }

  canvas.mark_hills()
  canvas.mark(showdown.strike, '*')
  first = winners.map(seat => "\n  {names[seat]}").join("")
  canvas.framed("* the strike\n\n~ its thunder, on reaching\n  the nearest who stayed in:{first}")
}
