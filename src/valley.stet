// The valley, its five hilltops, and how long thunder takes to reach each of them.

pub const seats = 5

// A lookout's place in the order of play, which goes clockwise around the hills.
pub type Seat = Int where 0 <= it < seats

pub const everyone: [Seat; seats] = [0, 1, 2, 3, 4]

pub const width = 48
pub const height = 36
pub const meters_per_step = 200
pub const sound_meters_per_second = 343

// Thunder takes this long to cross the valley from corner to corner.
pub const longest_count = 34

pub type Count = Int where 0 <= it <= longest_count

// A place where lightning can strike, in steps east and south of the northwest corner.
pub data Point { x: Int, y: Int } where 0 <= x < width and 0 <= y < height

// These are placed so that each is the nearest hill to a fifth of the valley. They're close
// together, since a count would otherwise leave little doubt about who was nearest.
pub const hills: [Point; seats] = [
  Point { x: 24, y: 27 },
  Point { x: 19, y: 19 },
  Point { x: 16, y: 7 },
  Point { x: 26, y: 11 },
  Point { x: 28, y: 19 },
]

pub const points: List<Point> =
  List.filled_by(width * height, at => Point { x: at % width, y: at / width })

// Distances are compared by their squares, which are exact.
pub fn squared_steps(a: Point, b: Point) -> Int {
  (a.x - b.x) * (a.x - b.x) + (a.y - b.y) * (a.y - b.y)
}

// Spec functions and the tests' models don't call this, so that they'd catch a slip in it.
pub fn squared_steps_from(seat: Seat, strike: Point) -> Int { squared_steps(hills[seat], strike) }

// The distance from a lookout to a strike, rounded down.
pub fn meters(seat: Seat, strike: Point) -> Int {
  (squared_steps_from(seat, strike) * meters_per_step * meters_per_step).isqrt()
}

// The time from flash to thunder, to the nearest second.
pub fn count(seat: Seat, strike: Point) -> Count {
  // Half a second isn't a whole number of meters, so rounding from `meters` could be a second out.
  half_meters = (4 * squared_steps_from(seat, strike) * meters_per_step * meters_per_step).isqrt()
  (half_meters + sound_meters_per_second) / (2 * sound_meters_per_second)
}

pub fn is_nearer(seat: Seat, other: Seat, strike: Point) -> Bool {
  squared_steps_from(seat, strike) < squared_steps_from(other, strike)
}

// Returns those of the lookouts who are nearest to the strike. There are several only in a tie.
pub fn nearest(lookouts: [Seat], strike: Point) -> List<Seat> {
  lookouts.filter(seat => {
    distance = squared_steps_from(seat, strike)
    lookouts.all(other => distance <= squared_steps_from(other, strike))
  })
}

// The part of a pot among these lookouts that one of them would win.
pub fn share(seat: Seat, lookouts: [Seat], strike: Point) -> F64 {
  distance = squared_steps_from(seat, strike)
  if lookouts.any(other => squared_steps_from(other, strike) < distance) { return 0.0 }
  1.0 / F64(lookouts.count(other => squared_steps_from(other, strike) == distance))
}
