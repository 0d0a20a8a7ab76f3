test "a hint's words are true, wherever the strike was" {
  question = each(Question.all)
  landmark = each(Landmark.all)
  for strike in valley.points {
    words = ask(question, landmark, strike).wording()
    east = (F64(strike.x - landmark.x) + 0.5) * 0.2
    south = (F64(strike.y - landmark.y) + 0.5) * 0.2
    truth = match question {
      :west_of => if east < 0.0 { " west of " } else { " east of " }
      :north_of => if south < 0.0 { " north of " } else { " south of " }
      :raining_at => if east.hypot(south) < 3.0 { " within 3 km " } else { " over 3 km " }
    }

    expect words.contains(truth) and words.contains(landmark.name)
  }
}

test "a hint allows just the places on its side" {
  hint = ask(:west_of, :mill, Point { x: 3, y: 30 })
  expect hint.allows(Point { x: 14, y: 0 })
  expect not hint.allows(Point { x: 15, y: 30 })
}

test "the choice of questions says nothing about the strike" (seed: u32, a: Point, b: Point) {
  var first = random.new(seed), second = random.new(seed)
  asked = draw(a, edit first).map(hint => (hint.question, hint.landmark))
  expect asked == draw(b, edit second).map(hint => (hint.question, hint.landmark))
  expect asked[0].0 != asked[1].0 and asked[0].1 != asked[1].1
}
