// Weighs the places where the strike could have been. Each place implies a count for every rival,
// and it's likelier the better those counts would explain how the rivals have bet.
import ./betting { Move }
import ./hints { Hint }
import ./valley { Point, Seat, longest_count, seats }
import ./view { View }

// How often a rival's betting is assumed to say nothing about their count.
const betting_noise = 0.25

type ByCount = [F64; longest_count + 1]

pub data Odds {
  chance: F64,         // This is the lookout's chance of being the nearest who's still in.
  appearance: F64,     // This is the same, as it seems to someone who doesn't know their count.
  call: Payout,        // This is what they'd be paid after a call, if nobody else dropped out.
  scared_off: Payout,  // This is the same if everyone was scared off who isn't all in.
}

// The chips that a lookout would be paid from the pot as it stands, over the places on their ring.
pub data Payout { least: F64, expected: F64, most: F64 }

// `open` has the places that the hints allow, and `ring` those of them that fit the lookout's
// count. `evidence` has, for each seat, how well each count would explain its betting.
data Weighing {
  open: List<Point>,
  ring: List<Point>,
  still_in: List<Seat>,
  evidence: List<ByCount>,
}

fn Weighing.new(view: View) -> Weighing {
  open = hints.places_allowed(view.hints)
  evidence = read_rivals(view, open)
  Weighing { open, ring: view.ring(), still_in: view.betting.still_in(), evidence }
}

// How likely a seat is to be the nearest who's still in, if the strike was at one of these places.
fn Weighing.chance(self, seat: Seat, places: [Point]) -> F64 {
  if not @still_in.has(seat) { return 0.0 }
  average(places, @evidence, place => valley.share(seat, @still_in, place))
}

pub fn weigh(view: View) -> Odds {
  weighing = Weighing(view)
  Weighing { open, ring, still_in, evidence } = weighing
  unscared = still_in.filter(seat => seat == view.seat or view.betting.players[seat].is_all_in())
  Odds {
    chance: weighing.chance(view.seat, ring),
    appearance: weighing.chance(view.seat, open),
    call: payout(view.seat, pots_after_call(view, still_in), ring, evidence),
    scared_off: payout(view.seat, pots_after_call(view, unscared), ring, evidence),
  }
}

// How likely the view's owner should think each seat to be the nearest who's still in.
pub fn chances(view: View) -> List<F64> {
  weighing = Weighing(view)
  valley.everyone.map(seat => weighing.chance(seat, weighing.ring))
}

// Each place counts for as much as it explains the betting.
fn average(places: [Point], evidence: [ByCount], value: fn(Point) -> F64) -> F64 {
  var sum = 0.0, total = 0.0
  for place in places {
    var weight = 1.0
    for seat in 0..seats { weight *= evidence[seat][valley.count(seat, place)] }
    sum += weight * value(place)
    total += weight
  }

  sum / total
}

data Pot { chips: Int, contenders: List<Seat> }

// The main pot and the side pots that the lookout's call would put them in, if just these lookouts
// stayed in. Each of those contends for as much of every stake as they could match.
fn pots_after_call(view: View, still_in: [Seat]) -> List<Pot> {
  reach = view.betting.players.map(player => player.chips + player.stake)
  var stakes = view.betting.players.map(player => Int(player.stake))
  stakes[view.seat] += view.betting.owed(view.seat)
  var pots = List<Pot>(), floor = 0
  for level in still_in.map(seat => min(reach[seat], stakes[view.seat])).sorted() {
    if level == floor { continue }
    chips = stakes.sum(stake => stake.clamp(floor, level) - floor)
    pots.push(Pot { chips, contenders: still_in.filter(seat => reach[seat] >= level) })
    floor = level
  }

  pots
}

fn payout(seat: Seat, pots: [Pot], ring: [Point], evidence: [ByCount]) -> Payout {
  var least = F64.infinity(), most = 0.0
  for place in ring {
    chips = chips_won(seat, pots, place)
    least = min(least, chips)
    most = max(most, chips)
  }

  Payout { least, expected: average(ring, evidence, place => chips_won(seat, pots, place)), most }
}

fn chips_won(seat: Seat, pots: [Pot], strike: Point) -> F64 {
  var chips = 0.0
  for pot in pots {
    chips += F64(pot.chips) * valley.share(seat, pot.contenders, strike)
  }

  chips
}

fn read_rivals(view: View, open: [Point]) -> List<ByCount> {
  valley.everyone.map(seat => {
    if seat == view.seat { [1.0; longest_count + 1] } else { read_rival(view, seat, open) }
  })
}

// Returns how well each count would explain the rival's moves, where 1 is the average over the open
// places. No count is ruled out, since the rival may be bluffing.
fn read_rival(view: View, rival: Seat, open: [Point]) -> ByCount {
  var fits: ByCount = [1.0; longest_count + 1]
  var still_in = valley.everyone.filter(seat => view.betting.players[seat].stake > 0)
  for move in view.betting.moves {
    if move.seat == rival {
      chances = chances_by_count(rival, still_in, view.hints[..move.round])
      for count, edit fit in fits { fit *= likelihood(move, chances[count], still_in.size) }

      // Scaling after every move keeps a long war of raises from shrinking all the fits to zero.
      var total = 0.0
      for place in open { total += fits[valley.count(rival, place)] }
      for edit fit in fits { fit *= F64(open.size) / total }
    }

    if move.action is :drop { still_in.retain(seat => seat != move.seat) }
  }

  for edit fit in fits { fit = betting_noise + (1.0 - betting_noise) * fit }
  fits
}

// Returns the chance that a lookout would see in each count, going by the map and the hints alone.
fn chances_by_count(seat: Seat, still_in: [Seat], known: [Hint]) -> ByCount {
  var won: ByCount = [0.0; longest_count + 1], places = [0; longest_count + 1]
  for place in hints.places_allowed(known) {
    count = valley.count(seat, place)
    won[count] += valley.share(seat, still_in, place)
    places[count] += 1
  }

  for count, size in places {
    if size > 0 { won[count] /= F64(size) }
  }

  won
}

// Roughly how likely a plain player is to make this move with this chance. It's never zero.
fn likelihood(move: Move, chance: F64, contenders: Int) -> F64 {
  eagerness = strength(chance, contenders).powi(3)
  price = F64(move.owed) / F64(move.pot + move.owed)
  worth_calling = if chance >= price { 1.0 } else { (chance / price).powi(2) }
  match move.action {
    :raise(_) => 0.01 + eagerness
    :call if move.owed == 0 => 1.0 - 0.8 * eagerness
    :call => 0.01 + worth_calling
    :drop => 1.0 - 0.5 * worth_calling - 0.49 * eagerness
  }
}

// Rescales a chance so that an even share is 0.5, however many are in. 0 and 1 stay as they are.
pub fn strength(chance: F64, contenders: Int) -> F64 {
  require contenders >= 2

  scaled = chance * F64(contenders - 1)
  scaled / (scaled + 1.0 - chance)
}
