// Looks back over the flashes that are finished.
import ./chart
import ./flash { Flash, Turn }
import ./game { FlashNumber }
import ./hints { Hint }
import ./narration
import ./odds

// A Review can only be made once a flash's betting is over, so nothing in it is still a secret.
pub type Review { number: FlashNumber, turns: List<Turn>, hints: List<Hint> }

pub fn Review.new(number: FlashNumber, flash: Flash) -> Review {
  require flash.betting.is_over()
  proved require flash.betting.is_over()

  Review { number, turns: flash.turns(), hints: flash.public_hints() }
}

pub fn Review.report(self) -> Text {
  var lines: List<Text> = ["--- Flash {@number} in review ---"]
  for round in 0..=@hints.size {
    if round > 0 { lines.push(narration.hint_line(round, @hints[round - 1])) }
    for turn in @turns {
      if turn.move.round == round { lines.push(annotated(turn)) }
    }
  }

  lines.join("\n")
}

fn annotated(turn: Turn) -> Text {
  verdict = if is_bluff(turn) { ", a bluff" } else { "" }
  notes = "{turn.view.count} s, {chart.percent(chance(turn))}{verdict}"
  "{narration.move_line(turn.move)} ({notes})"
}

fn chance(turn: Turn) -> F64 { odds.chances(turn.view)[turn.view.seat] }

fn is_bluff(turn: Turn) -> Bool {
  turn.move.action is :raise(_)
    and is_under_even_share(chance(turn), turn.view.betting.still_in().size)
}

// This goes by the whole percentage that's printed, so that the player can check it.
fn is_under_even_share(share: F64, lookouts: Int) -> Bool {
  (share * 100.0).round() * F64(lookouts) < 100.0
}

pub type Request = latest | numbered(Int) | not_a_number

// Answers a request from the storm's finished flashes, and from nothing else.
pub fn answer(request: Request, finished: [Review]) -> Text {
  wanted = match request {
    :latest => finished.last()
    :numbered(number) => finished.first_where(review => review.number == number)
    :not_a_number => none
  }

  wanted?.report() else "Only a finished flash can be reviewed."
}
