fn stays(stake: Chips, distance: Int) -> Entry { Entry { stake, is_in: true, distance } }
fn drops(stake: Chips) -> Entry { Entry { stake, is_in: false, distance: 0 } }

fn gains(entries: [Entry; seats]) -> List<Int> {
  losses = settle(entries)
  List.filled_by(seats, seat => net_gain(losses, seat))
}

test "the nearest who stayed in takes the pot" {
  expect gains([stays(20, 7), stays(20, 5), drops(8), drops(2), stays(20, 6)])
    == [-20, 50, -8, -2, -20]
}

test "a short stake wins only what it matched, and the rest goes to the next nearest" {
  expect gains([stays(10, 1), stays(30, 2), stays(50, 3), stays(50, 4), drops(40)])
    == [40, 50, 0, -50, -40]
}

test "a bet that nobody matched goes back, even to a loser" {
  expect gains([stays(90, 9), stays(30, 1), drops(2), drops(2), drops(0)]) == [-30, 34, -2, -2, 0]
}

test "a tie splits the pot to within one chip" {
  expect gains([stays(9, 4), drops(3), stays(9, 4), drops(3), drops(3)]) == [5, -3, 4, -3, -3]
}

test "the side pot's odd chip goes to whoever missed the main pot's" {
  expect gains([stays(10, 4), stays(10, 4), stays(3, 4), drops(1), drops(4)]) == [2, 2, 1, -1, -4]
}

test "in a tie, only the larger stake wins the side pot" {
  expect gains([stays(10, 4), stays(30, 4), stays(30, 9), drops(0), drops(0)]) == [5, 25, -30, 0, 0]
}

test "if everyone ties, or nobody stayed in, every stake goes back" {
  expect gains([stays(100, 4); seats]) == [0, 0, 0, 0, 0]
  expect gains([drops(7); seats]) == [0, 0, 0, 0, 0]
}

// There are few distances, so that ties are common.
data Sample { stake: Chips, is_in: Bool, distance: Int } where 0 <= distance <= 2

// Poker's way: one pot for each size of stake, shared exactly among the nearest who paid into it.
// The answer is in sixtieths of a chip, which any number of winners can share.
fn side_pot_gains(samples: [Sample; seats]) -> [Int; seats] {
  var sixtieths = [0; seats], floor = 0
  for level in samples.map(sample => sample.stake).sorted() {
    payers = valley.everyone.filter(seat => samples[seat].stake >= level)
    contenders = payers.filter(seat => samples[seat].is_in)
    if contenders.map(seat => samples[seat].distance).min() is some(least) {
      winners = contenders.filter(seat => samples[seat].distance == least)
      for seat in payers { sixtieths[seat] -= 60 * (level - floor) }
      for seat in winners {
        sixtieths[seat] += 60 * (level - floor) * payers.size / winners.size
      }
    }

    floor = level
  }

  sixtieths
}

test "payouts match poker's side pots, apart from odd chips" (samples: [Sample; seats]) {
  var entries = [drops(0); seats]
  for seat, sample in samples {
    entries[seat] = Entry { stake: sample.stake, is_in: sample.is_in, distance: sample.distance }
  }

  exact = side_pot_gains(samples)
  for seat, gain in gains(entries) {
    // Each rival who ties can make one more pot with an odd chip to round.
    ties = samples.count(other => other.is_in and other.distance == samples[seat].distance) - 1
    if samples[seat].is_in and ties > 0 {
      expect (60 * gain - exact[seat]).abs() < 60 * ties
    } else {
      expect 60 * gain == exact[seat]
    }
  }
}
