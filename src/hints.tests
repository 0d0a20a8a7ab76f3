test "a hint's words are true, wherever the strike was" {
  question = each(Question.all)
  landmark = each(Landmark.all)
  for strike in valley.points {
    words = ask(question, landmark, strike).wording()
    east = (F64(strike.x - landmark.x) + 0.5) * 0.2
    south = (F64(strike.y - landmark.y) + 0.5) * 0.2
    truth = match question {
      :west_of => if east < 0.0 { " west of " } else { " east of " }
      :north_of => if south < 0.0 { " north of " } else { " south of " }
      :raining_at => if east.hypot(south) < 3.0 { " within 3 km " } else { " over 3 km " }
    }

    expect words.contains(truth) and words.contains(landmark.name)
  }
}

test "a hint allows just the places on its side" {
  hint = ask(:west_of, :mill, Point { x: 3, y: 30 })
  expect hint.allows(Point { x: 14, y: 0 })
  expect not hint.allows(Point { x: 15, y: 30 })
}

test "the choice of questions says nothing about the strike" (seed: u32, a: Point, b: Point) {
  var first = random.new(seed), second = random.new(seed)
  (of_a, of_b) = (draw(a, edit first), draw(b, edit second))
  expect of_a[0] == ask(of_b[0].question, of_b[0].landmark, a)
  if of_a[0] == of_b[0] { expect of_a[1] == ask(of_b[1].question, of_b[1].landmark, a) }
  expect of_a[0].question != of_a[1].question and of_a[0].landmark != of_a[1].landmark
}

test "whatever the first hint was, there's something left to ask" {
  first = Hint {
    question: each(Question.all),
    landmark: each(Landmark.all),
    answer: each(true, false),
  }

  expect not open_questions([first]).is_empty()
}

// The places are counted here from the grid, and not by `places_allowed`.
fn share_ruled_out(hint: Hint, known: [Hint]) -> F64 {
  var left = 0, ruled_out = 0
  for x in 0..valley.width {
    for y in 0..valley.height {
      if not known.all(earlier => earlier.allows(Point { x, y })) { continue }
      left += 1
      if not hint.allows(Point { x, y }) { ruled_out += 1 }
    }
  }

  F64(ruled_out) / F64(left)
}

test "each hint rules out at least a fifth of what was left" (seed: u32, strike: Point) {
  var weather = random.new(seed)
  [first, second] = draw(strike, edit weather)
  expect share_ruled_out(first, []) >= 0.2 and share_ruled_out(second, [first]) >= 0.2
}

test "a question isn't asked if the first hint has answered it" {
  first = Hint { question: :raining_at, landmark: :quarry, answer: true }
  expect not open_questions([first]).has((:west_of, :mill))
}
