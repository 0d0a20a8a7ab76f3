// What the player can type, on their turn and between flashes.
import ./betting { Action, Betting, Refusal }
import ./review { Request }
import ./valley { Seat }

// These are answered in the same way on a turn and between flashes.
pub type Query = review(Request) | tells | help

pub type Command = act(Action) | map | odds | query(Query) | quit

pub type BetweenFlashes = deal | query(Query) | quit

pub table Mistake | message: Str {
  unknown         | "I don't know that one. Type help for the rules."
  no_amount       | "Say how many of your chips, as in: bet 10"
  bet_to_answer   | "You can't check, as there's a bet to answer."
  nothing_dealt   | "Nothing was dealt. Press Enter alone to go on, or type quit."
}

pub fn parse(line: Str, betting: Betting, seat: Seat) -> Command {
  owed = betting.owed(seat)
  lowered = line.lower_ascii()
  words = lowered.words().list()
  if is_quit(words) { return :quit }
  match words {
    // Someone who means to stay in for free mustn't be charged for a call.
    ["check" | "k"] => if owed == 0 { :act(:call) } else { fail Mistake.bet_to_answer }
    ["call" | "c"] => :act(:call)
    ["bet" | "b" | "raise" | "r"] => fail Mistake.no_amount
    ["bet" | "b" | "raise" | "r", amount] | ["raise", "by", amount] =>
      :act(:raise(amount.to_int() else fail Mistake.no_amount))
    ["all"] | ["all", "in"] =>
      :act(if betting.raise_limits(seat) is some((_, most)) { :raise(most) } else { :call })
    ["drop" | "d" | "fold" | "f"] | ["drop", "out"] => :act(:drop)
    ["map" | "m"] => :map
    ["odds"] => :odds
    else => :query(parse_query(words) else fail Mistake.unknown)
  }
}

pub fn parse_between_flashes(line: Str) -> BetweenFlashes {
  if line.is_blank() { return :deal }
  lowered = line.lower_ascii()
  words = lowered.words().list()
  if is_quit(words) { return :quit }
  :query(parse_query(words) else fail Mistake.nothing_dealt)
}

fn is_quit(words: [Str]) -> Bool { words is ["quit" | "q"] }

fn parse_query(words: [Str]) -> Query? {
  match words {
    ["review"] => :review(:latest)
    ["review", word] if word.to_int() is some(number) => :review(:numbered(number))
    ["review", ..] => :review(:not_a_number)
    ["tells"] => :tells
    ["help" | "h" | "?"] => :help
    else => none
  }
}

pub fn prompt(betting: Betting, seat: Seat) -> Text {
  owed = betting.owed(seat)
  var choices: List<Text> = [if owed == 0 { "check" } else { "call" }]
  if betting.raise_limits(seat) is some((least, most)) {
    amounts = if least == most { "{most}" } else { "{least}-{most}" }
    choices.push("{if owed == 0 { "bet" } else { "raise" }} {amounts}")
  }

  price = if owed == 0 { "" } else { ", {owed} to call" }
  "Pot {betting.pot()}, you have {betting.players[seat].chips}{price}. "
    + "Your move: {choices.join(", ")} or drop?"
}

pub fn explain(refusal: Refusal) -> Text {
  match refusal {
    :cannot_raise => "You can't raise now, only call or drop."
    :too_small(least) => "That's too little: the least is {least}."
    :too_large(most) => "That's more than you have: the most is {most}."
  }
}
