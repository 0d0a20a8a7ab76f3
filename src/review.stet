// Looks back over the flashes that are finished.
import ./bluffs
import ./flash { Flash, Turn }
import ./game { FlashNumber }
import ./hints { Hint }
import ./narration
import ./percent

// A Review can only be made once a flash's betting is over, so nothing in it is still a secret.
pub type Review { number: FlashNumber, turns: List<Turn>, hints: List<Hint> }

pub fn Review.new(number: FlashNumber, flash: Flash) -> Review {
  require flash.betting.is_over()
  proved require flash.betting.is_over()
  claim identical(result.turns, flash.turns())

  Review { number, turns: flash.turns(), hints: flash.public_hints() }
}

pub fn Review.report(self) -> Text {
  var lines: List<Text> = ["--- Flash {@number} in review ---"]
  for round in 0..=@hints.size {
    if round > 0 { lines.push(narration.hint_line(round, @hints[round - 1])) }
    for turn in @turns {
      if turn.move.round == round { lines.push(annotated(turn)) }
    }
  }

  lines.join("\n")
}

fn annotated(turn: Turn) -> Text {
  verdict = if bluffs.is_bluff(turn) { ", a bluff" } else { "" }
  notes = "{turn.view.count} s, {percent.text(bluffs.chance(turn))}{verdict}"
  "{narration.move_line(turn.move)} ({notes})"
}

// Which flash the player asked to review.
pub type Request = latest | numbered(Int) | not_a_number

// Answers a request from the storm's finished flashes, and from nothing else.
pub fn answer(request: Request, finished: [Review]) -> Text {
  wanted = match request {
    :latest => finished.last()
    :numbered(number) => finished.first_where(review => review.number == number)
    :not_a_number => none
  }

  wanted?.report() else "Only a finished flash can be reviewed."
}
