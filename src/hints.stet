// Public hints about the storm. Each is the true answer to a question that's picked without looking
// at the strike, so all the places that a hint allows stay equally likely.
import random { Rng }
import ./valley { Point, meters_per_step }

pub const hints_per_flash = 2
const rain_kilometers = 3

// A landmark stands half a step north and west of its point, so no strike is ever level with one.
pub table Landmark | x: Int | y: Int {
  mill             | 15     | 14
  kirk             | 32     | 12
  tarn             | 24     | 18
  ford             | 18     | 24
  quarry           | 30     | 22
}

pub type Question = west_of | north_of | raining_at

pub data Hint { question: Question, landmark: Landmark, answer: Bool }

fn answer(question: Question, landmark: Landmark, strike: Point) -> Bool {
  east = (strike.x - landmark.x) * meters_per_step + meters_per_step / 2
  south = (strike.y - landmark.y) * meters_per_step + meters_per_step / 2
  reach = rain_kilometers * 1000
  match question {
    :west_of => east < 0
    :north_of => south < 0
    :raining_at => east * east + south * south <= reach * reach
  }
}

// Returns whether the hint would be true of a strike at this place.
pub fn Hint.allows(self, place: Point) -> Bool { answer(@question, @landmark, place) == @answer }

pub fn places_allowed(known: [Hint]) -> List<Point> {
  claim every place in valley.points {
    result.has(place) == every hint in known { hint.allows(place) }
  }

  valley.points.filter(place => known.all(hint => hint.allows(place)))
}

pub fn Hint.wording(self) -> Text {
  place = "the {@landmark.name}"
  match (@question, @answer) {
    (:west_of, true) => "The radar puts the strike west of {place}."
    (:west_of, false) => "The radar puts the strike east of {place}."
    (:north_of, true) => "A shepherd saw it come down north of {place}."
    (:north_of, false) => "A shepherd saw it come down south of {place}."
    (:raining_at, true) =>
      "It's pouring at {place}: the strike was within {rain_kilometers} km of it."
    (:raining_at, false) => "It's dry at {place}: the strike was over {rain_kilometers} km from it."
  }
}

pub fn draw(strike: Point, edit weather: Rng) -> [Hint; hints_per_flash] {
  claim every hint in result { hint.allows(strike) }
  claim is_news(result[0], []) and is_news(result[1], [result[0]])

  first = draw_next([], strike, edit weather)
  [first, draw_next([first], strike, edit weather)]
}

// A hint has a new question and a new landmark, and rules out a fifth of the places that were left.
pub spec fn is_news(hint: Hint, known: [Hint]) -> Bool {
  left = places_allowed(known)
  5 * left.count(place => not hint.allows(place)) >= left.size and every earlier in known {
    earlier.question != hint.question and earlier.landmark != hint.landmark
  }
}

fn draw_next(known: [Hint], strike: Point, edit weather: Rng) -> Hint {
  claim result.allows(strike) and is_news(result, known)

  (question, landmark) = weather.choice(open_questions(known)) else panic("nothing is left to ask")
  ask(question, landmark, strike)
}

// Which question is asked depends on the weather and the earlier answer, and not on the strike. So
// a hint tells no more than its answer. Nothing calls this: it's here to be proved.
pub fn question_ignores_strike(weather: Rng, a: Point, b: Point) -> Bool {
  claim result

  var first = copy weather, second = copy weather
  (of_a, of_b) = (draw(a, edit first), draw(b, edit second))
  of_a[0].asks_the_same(of_b[0]) and (of_a[0] != of_b[0] or of_a[1].asks_the_same(of_b[1]))
}

fn Hint.asks_the_same(self, other: Hint) -> Bool {
  @question == other.question and @landmark == other.landmark
}

// A hint should be news. So it asks a new question about a new landmark, and either answer would
// rule out at least a fifth of the places that are left.
fn open_questions(known: [Hint]) -> List<(Question, Landmark)> {
  claim every pair in result { is_open(pair.0, pair.1, known) }

  places = places_allowed(known)
  var open = List<(Question, Landmark)>()
  for question in Question.all {
    invariant every pair in open { is_open(pair.0, pair.1, known) }

    for landmark in Landmark.all {
      invariant every pair in open { is_open(pair.0, pair.1, known) }

      if known.any(hint => hint.question == question or hint.landmark == landmark) { continue }
      yes = places.count(place => answer(question, landmark, place))
      prove places.count(place => not Hint { question, landmark, answer: false }.allows(place))
        == yes
      prove places.count(place => not Hint { question, landmark, answer: true }.allows(place))
        == places.size - yes
      if 5 * min(yes, places.size - yes) >= places.size { open.push((question, landmark)) }
    }
  }

  open
}

spec fn is_open(question: Question, landmark: Landmark, known: [Hint]) -> Bool {
  is_news(Hint { question, landmark, answer: true }, known)
    and is_news(Hint { question, landmark, answer: false }, known)
}

fn ask(question: Question, landmark: Landmark, strike: Point) -> Hint {
  Hint { question, landmark, answer: answer(question, landmark, strike) }
}
