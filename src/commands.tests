// It's seat 0's turn once seat 4 has made this move.
fn facing(action: Action) -> Betting {
  var betting = Betting([100; 5], ante: 2, opener: 4)
  betting.act(action)
  betting
}

test "commands can be short, spaced out or in capitals" {
  betting = facing(:raise(10))
  expect parse(each("call", "c", "  CALL "), betting, 0) == :act(:call)
  expect parse(each("raise 12", "raise by 12", "r  12", "Bet 12", "b 12"), betting, 0)
    == :act(:raise(12))
  expect parse(each("drop", "drop out", "d", "fold"), betting, 0) == :act(:drop)
  expect parse(each("map", "m"), betting, 0) == :map
  expect parse(each("odds", " ODDS "), betting, 0) == :odds
  expect parse(each("help", "h", "?"), betting, 0) == :query(:help)
  expect parse(each("quit", "q"), betting, 0) == :quit
}

test "review takes one number at most, and has no short form" {
  expect parse(" Review ", facing(:call), 0) == :query(:review(:latest))
  expect parse_between_flashes(each("review 12", "REVIEW\t12 ", "review 012", "review +12"))
    == :query(:review(:numbered(12)))
  expect parse_between_flashes(
    each("review x", "review 1 1", "review 1.0", "review 99999999999999999999")
  ) == :query(:review(:not_a_number))
  expect parse_between_flashes(each("r", "rev", "review1", "reviews")) fails :nothing_dealt
  expect parse_between_flashes("") == :deal
}

test "tells stands alone, and has no short form" {
  expect parse(each("tells", " TELLS "), facing(:call), 0) == :query(:tells)
  expect parse(each("t", "tell", "tells 1"), facing(:call), 0) fails :unknown
}

test "a check never costs chips" {
  expect parse(each("check", "k"), facing(:call), 0) == :act(:call)
  expect parse(each("check", "k"), facing(:raise(10)), 0) fails :bet_to_answer
}

test "all in raises by what's left after the call, or else just calls" {
  expect parse("all in", facing(:raise(10)), 0) == :act(:raise(88))
  expect parse("all in", facing(:raise(98)), 0) == :act(:call)
}

test "anything else is a mistake" {
  betting = facing(:call)
  expect parse(each("", "é", "bet 1 2", "call 5", "o", "odds 1"), betting, 0) fails :unknown
  expect parse(each("bet", "bet 2.5", "bet 99999999999999999999"), betting, 0) fails :no_amount
}

test "the prompt offers just what's allowed" {
  expect prompt(facing(:call), 0) == "Pot 10, you have 98. Your move: check, bet 2-98 or drop?"
  expect prompt(facing(:raise(60)), 0)
    == "Pot 70, you have 98, 60 to call. Your move: call, raise 38 or drop?"
  expect prompt(facing(:raise(98)), 0)
    == "Pot 108, you have 98, 98 to call. Your move: call or drop?"
}
