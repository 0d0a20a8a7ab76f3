// Weighs the places where the strike could have been. Each place implies a count for every rival,
// and it's likelier the better those counts would explain how the rivals have bet.
import ./betting { Move }
import ./hints { Hint }
import ./valley { Point, Seat, longest_count, seats }
import ./view { View }

// How often a rival's betting is assumed to say nothing about their count.
const doubt = 0.25

type ByCount = [F64; longest_count + 1]

pub data Odds {
  chance: F64,      // This is the lookout's chance of being the nearest who's still in.
  appearance: F64,  // This is the same, as it seems to someone who doesn't know their count.
}

pub fn weigh(view: View) -> Odds {
  open = hints.places_allowed(view.hints)
  evidence = valley.everyone.map(seat => {
    if seat == view.seat { [1.0; longest_count + 1] } else { read_rival(view, seat, open) }
  })

  Odds { chance: chance(view, view.ring(), evidence), appearance: chance(view, open, evidence) }
}

fn chance(view: View, places: [Point], evidence: [ByCount]) -> F64 {
  still_in = view.betting.still_in()
  var won = 0.0, total = 0.0
  for place in places {
    var weight = 1.0
    for seat in 0..seats { weight *= evidence[seat][valley.count(seat, place)] }
    won += weight * valley.share(view.seat, still_in, place)
    total += weight
  }

  won / total
}

// Returns how well each count would explain the rival's moves, where 1 is the average over the open
// places. No count is ruled out, since the rival may be bluffing.
fn read_rival(view: View, rival: Seat, open: [Point]) -> ByCount {
  var fits: ByCount = [1.0; longest_count + 1]
  var still_in = valley.everyone.filter(seat => view.betting.players[seat].stake > 0)
  for move in view.betting.moves {
    if move.seat == rival {
      chances = chances_by_count(rival, still_in, view.hints[..move.round])
      for count, edit fit in fits { fit *= likelihood(move, chances[count], still_in.size) }

      // Scaling after every move keeps a long war of raises from shrinking all the fits to zero.
      var total = 0.0
      for place in open { total += fits[valley.count(rival, place)] }
      for edit fit in fits { fit *= F64(open.size) / total }
    }

    if move.action is :drop { still_in.retain(seat => seat != move.seat) }
  }

  for edit fit in fits { fit = doubt + (1.0 - doubt) * fit }
  fits
}

// Returns the chance that a lookout would see in each count, going by the map and the hints alone.
fn chances_by_count(seat: Seat, still_in: [Seat], known: [Hint]) -> ByCount {
  var won: ByCount = [0.0; longest_count + 1], places = [0; longest_count + 1]
  for place in hints.places_allowed(known) {
    count = valley.count(seat, place)
    won[count] += valley.share(seat, still_in, place)
    places[count] += 1
  }

  for count, size in places {
    if size > 0 { won[count] /= F64(size) }
  }

  won
}

// Roughly how likely a plain player is to make this move with this chance. It's never zero.
fn likelihood(move: Move, chance: F64, contenders: Int) -> F64 {
  eagerness = strength(chance, contenders).powi(3)
  price = F64(move.owed) / F64(move.pot + move.owed)
  worth_calling = if chance >= price { 1.0 } else { (chance / price).powi(2) }
  match move.action {
    :raise(_) => 0.01 + eagerness
    :call if move.owed == 0 => 1.0 - 0.8 * eagerness
    :call => 0.01 + worth_calling
    :drop => 1.0 - 0.5 * worth_calling - 0.49 * eagerness
  }
}

// Rescales a chance so that an even share is 0.5, however many are in. 0 and 1 stay as they are.
pub fn strength(chance: F64, contenders: Int) -> F64 {
  require contenders >= 2

  scaled = chance * F64(contenders - 1)
  scaled / (scaled + 1.0 - chance)
}
